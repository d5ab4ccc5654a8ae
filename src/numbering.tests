test "each depth counts from 1 inside its parent, and skips what has no depth" {
  cited = assign([1, 2, none, 2, 3, 3, 1, none, 2])
    .map(number => if number is some(n) { citation(n) } else { "-" })
  expect cited.join(" ") == "1 1.1 - 1.2 1.2(a) 1.2(b) 2 - 2.1"
}

test "each depth has its style" {
  expect citation([12, 10, 3, 4, 5, 6, 7]) == "12.10(c)(iv)(E)(VI)(g)"
  expect marker([12]) == "12." and marker([12, 10]) == "12.10"
  expect marker([12, 10, 3]) == "(c)" and marker([12, 10, 3, 4]) == "(iv)"
}

test "letters and numerals don't run out" {
  expect [1, 26, 27, 52, 53, 702, 703].map(n => letters(n)).join(" ") == "a z aa az ba zz aaa"
  expect [9, 14, 49, 99, 444, 1994, 4000].map(n => roman(n)).join(" ")
    == "ix xiv xlix xcix cdxliv mcmxciv mmmm"
}

test "different numbers are spelled differently" {
  var seen = Set<Text>()
  for count in 1..=1000 {
    for number in [[1, 1, count, 1], [1, 2, 1, count], [count, 11, 1, 1]] {
      seen.add(citation(number))
    }
  }

  expect seen.size == 3000
}
