// Numbers clauses by their depth, and spells the numbers.

// A clause's place at each depth. [3, 1, 2] is 3.1(b).
pub type Number = List<Int>

// `next` is the first clause inside `previous`, or else it comes straight after `previous` or one
// of the clauses that `previous` is inside.
pub spec fn follows(previous: [Int], next: [Int]) -> Bool {
  last = next.size - 1
  0 <= last <= previous.size
    and next[..last] == previous[..last]
    and next[last] == if last == previous.size { 1 } else { previous[last] + 1 }
}

fn after(previous: [Int], depth: Size) -> Number {
  require 1 <= depth <= previous.size + 1
  claim result.size == depth and follows(previous, result)

  var number = copy previous[..depth - 1]
  number.push(if depth > previous.size { 1 } else { previous[depth - 1] + 1 })
  number
}

pub spec fn latest(numbers: [Number?]) -> [Int] {
  last = numbers.last() else return []
  if last is some(number) { number } else { latest(numbers[..numbers.size - 1]) }
}

pub spec fn is_numbered_right(before: [Number?], given: Number?, depth: Size?) -> Bool {
  match given {
    some(number) =>
      depth is some(level) and number.size == level and follows(latest(before), number)
    none => depth is none
  }
}

// The order of a table of contents.
spec fn precedes(a: [Int], b: [Int]) -> Bool {
  if b.size == 0 { return false }
  a.size == 0 or a[0] < b[0] or (a[0] == b[0] and precedes(a[1..], b[1..]))
}

proof fn only_rises(earlier: [Int], previous: [Int], next: [Int]) {
  require not precedes(previous, earlier), follows(previous, next)
  claim earlier != next and not precedes(next, earlier)

  if next.size > 1 and earlier.size > 0 and earlier[0] == next[0] {
    only_rises(earlier[1..], previous[1..], next[1..])
  }
}

// Every number after the one at `outer`, up to `end`, is deeper than that one.
pub spec fn stays_below(depths: [Size?], outer: Int, end: Int) -> Bool {
  0 <= outer < end <= depths.size and depths[outer] is some(level) and every at in outer + 1..end {
    if depths[at] is some(inner) { inner > level }
  }
}

// As 3.1(b) is under 3.1.
pub spec fn is_under(inner: Number?, outer: Number?) -> Bool {
  inner is some(long)
    and outer is some(short)
    and short.size < long.size
    and short.is_prefix_of(long)
}

// Numbers a document's clauses, in order. One with no depth gets no number, and leaves no gap.
pub fn assign(depths: [Size?]) -> List<Number?> {
  claim result.size == depths.size
  claim every at in 0..depths.size { is_numbered_right(result[..at], result[at], depths[at]) }

  // No number is used twice.
  claim every later in 0..depths.size {
    every earlier in 0..later { result[later] is none or result[earlier] != result[later] }
  }

  claim every inner in 0..depths.size {
    every outer in 0..inner {
      if depths[inner] is not none and stays_below(depths, outer, inner + 1) {
        is_under(result[inner], result[outer])
      }
    }
  }

  var numbers = List<Number?>(), previous: Number = []
  for done, depth in depths {
    invariant numbers.size == done and previous == latest(numbers)

    // The numbers only ever rise, which is why none comes twice.
    invariant every at in 0..done {
      if numbers[at] is some(number) { not precedes(previous, number) }
    }

    invariant every outer in 0..done {
      if stays_below(depths, outer, done) {
        numbers[outer] is some(number)
          and depths[outer] == number.size
          and number.is_prefix_of(previous)
      }
    }

    if depth is some(level) {
      next = after(previous, level)
      prove every at in 0..done {
        if numbers[at] is some(number) { number != next and not precedes(next, number) }
      } by {
        if numbers[at] is some(number) { only_rises(number, previous, next) }
      }

      previous = next
      numbers.push(previous)
    } else {
      numbers.push(none)
    }
  }

  numbers
}

// a to z, and then aa, ab and so on.
spec fn in_letters(count: Int) -> [u8] {
  decreases max(count, 0)

  if count <= 0 { [] } else { in_letters((count - 1) / 26) + [u8(97 + (count - 1) % 26)] }
}

fn letters(count: Int) -> Text {
  claim result.bytes == in_letters(count)

  var text = "", rest = count
  while rest > 0 {
    invariant in_letters(count) == in_letters(rest) + text.bytes

    text = "{Char('a' + u8((rest - 1) % 26))}{text}"
    rest = (rest - 1) / 26
  }

  text
}

const roman_digits: List<(Int, Text)> = [
  (1000, "m"),
  (900, "cm"),
  (500, "d"),
  (400, "cd"),
  (100, "c"),
  (90, "xc"),
  (50, "l"),
  (40, "xl"),
  (10, "x"),
  (9, "ix"),
  (5, "v"),
  (4, "iv"),
  (1, "i"),
]

// As many of each of the digits from `at` on as will fit.
spec fn in_roman(count: Int, at: Int) -> [u8] {
  decreases max(roman_digits.size - at, 0)

  (value, digits) = roman_digits.get(at) else return []
  if count < 0 or value <= 0 { return [] }
  range_list(0, count / value).flat_map(_ => digits.bytes) + in_roman(count % value, at + 1)
}

fn roman(count: Int) -> Text {
  claim result.bytes == in_roman(count, 0)

  var text = "", rest = count
  for at, (value, digits) in roman_digits {
    invariant in_roman(count, 0) == text.bytes + in_roman(rest, at)

    text.add(digits.repeat(rest / value))
    rest %= value
  }

  text
}

// What one depth adds to a citation. Below the second, four styles take turns.
spec fn step_at(depth: Int, count: Int) -> [u8] {
  if depth <= 2 {
    return (if depth == 2 { ".".bytes } else { [] }) + signed_decimal(count)
  }

  small = if depth % 2 == 1 { in_letters(count) } else { in_roman(count, 0) }
  is_small = depth % 4 == 3 or depth % 4 == 0
  "(".bytes + (if is_small { small } else { small.map(byte => byte.upper_ascii()) }) + ")".bytes
}

fn step(depth: Int, count: Int) -> Text {
  claim if depth >= 1 { result.bytes == step_at(depth, count) }

  if depth == 1 { return "{count}" }
  if depth == 2 { return ".{count}" }
  match (depth - 3) % 4 {
    0 => "({letters(count)})"
    1 => "({roman(count)})"
    2 => "({letters(count).upper_ascii()})"
    else => "({roman(count).upper_ascii()})"
  }
}

// The number in full, as a cross-reference shows it.
pub spec fn in_full(number: [Int]) -> [u8] {
  last = number.last() else return []
  in_full(number[..number.size - 1]) + step_at(number.size, last)
}

pub proof fn begins_with_its_count(number: [Int]) {
  claim in_full(number).get(0) is none | some('0'..='9' | '-')

  if number.size > 1 { begins_with_its_count(number[..number.size - 1]) }
}

pub fn citation(number: [Int]) -> Text {
  claim result.bytes == in_full(number)

  var text = ""
  for index, count in number { text.add(step(index + 1, count)) }

  text
}

// The number as it stands in the margin.
pub spec fn in_margin(number: [Int]) -> [u8] {
  if number.size <= 2 {
    in_full(number) + if number.size == 1 { ".".bytes } else { [] }
  } else {
    step_at(number.size, number[number.size - 1])
  }
}

// A reader can follow a citation by the margins: first to the clause around its target, and then to
// the target.
pub proof fn margins_lead_to_it(number: [Int]) {
  claim if number.size == 1 { in_full(number) + ".".bytes == in_margin(number) }
  claim if number.size == 2 { in_full(number) == in_margin(number) }
  claim if number.size > 2 {
    in_full(number) == in_full(number[..number.size - 1]) + in_margin(number)
  }
}

pub fn marker(number: [Int]) -> Text {
  claim result.bytes == in_margin(number)

  match number.size {
    1 => "{citation(number)}."
    2 => citation(number)
    else => step(number.size, number[number.size - 1])
  }
}
