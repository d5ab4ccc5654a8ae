import server/scenarios { run_command, write_file }
import ./command { document_from, stop_for, with_tool }
import ./helpers { brief, stops }
import ./layout
import ./note
import ./source { Mistake }

fn answers_in(contents: Str) -> Answers {
  questions = helpers.parsed("@question pets (yes/no): Pets?\n@question address: Where?").questions
  parse("a", contents, questions)
}

test "names and choices ignore case, and other answers keep it" {
  answers = answers_in("// A comment\nPets : YES\naddress: Flat 2: The Mill")
  expect answers.given == Map.of_pairs([("pets", "yes"), ("address", "Flat 2: The Mill")])
}

test "a blank or a question mark is no answer" {
  blank = each("", " ?", " \u{a0}", " \u{200b}", "\n|")
  expect answers_in("pets:{blank}\naddress:{blank}") == Answers {}
}

test "an answer that isn't one of its question's choices is refused" {
  answer = each("n", "maybe", "none", "no.", "no?", "no\n| yes")
  expect answers_in("pets: {answer}") fails Mistake { place: Place { line: 1, .. }, .. }
}

test "a bar continues an answer on a new line" {
  first = each(" 1 Mill Lane", "\n  | 1 Mill Lane")
  expect answers_in("address:{first}\n  | Leeds").given.get("address") == "1 Mill Lane\nLeeds"
}

test "a question can't be answered twice" {
  expect answers_in("pets: yes\nPETS: {each("no", "")}") fails Mistake {
    message: "pets is already answered at a:1",
    ..,
  }
}

test "a line that isn't an answer is refused" {
  expect answers_in(each("pets yes", "| yes", ": yes", "any pets: yes")) fails Mistake { .. }
}

test "an answer to another template's question is set aside" {
  expect answers_in("pet: yes") == Answers { unasked: ["pet"] }
}

table Comment | written: Str {
  tight       | "//"
  spaced      | "//   "
  indented    | "  // "
  no_break    | "//\u{a0}"
}

// A line of an answers file. The first line of an answer, or a later one, may be commented out.
type Row = first(is_asked: Bool, comment: Comment?) | later(Comment?) | remark(Remark) | blank

table Remark | written: Str {
  words      | "// Ask again."
  empty      | "//"
  bar_inside | "// or | and"
  slashes    | "/// | x"
}

fn Row.is_read(self) -> Bool { self is :first(_, none) | :later(none) }

// Each line's words are its own number, and each answer is named after its first line.
fn read_rows(rows: [Row]) -> Answers {
  var contents = "", questions = ""
  for index, row in rows {
    line = index + 1
    if row is :first(true, _) { questions.add("@question q{line}: What?\n") }
    contents.add(match row {
      :first(_, comment) => "{comment?.written else ""}q{line}: {line}\n"
      :later(comment) => "{comment?.written else ""}| {line}\n"
      :remark(remark) => "{remark.written}\n"
      :blank => "\n"
    })
  }

  parse("a", contents, helpers.parsed(questions).questions)
}

fn refused_line(rows: [Row]) -> Int? {
  _ = read_rows(rows) catch e { return e.place.line }
  none
}

const first_answer = Row.first(true, none)

test "an answer has its own lines that aren't commented out, and never another's" (
  drawn: List<Row>,
) {
  rows = [first_answer] + drawn
  var own = Map<Text, Text>(), name = ""
  for index, row in rows {
    if row is :first(_, _) { name = "q{index + 1}" }
    if row is :first(true, none) { own[name] = "{index + 1}" }
    if row is :later(none) and edit own.get(name) is some(answer) { answer.add("\n{index + 1}") }

    answers = read_rows(rows[..index + 1]) catch _ { return }
    expect answers.given == own
  }
}

test "a file is refused at the first bar that's past any comment but a commented-out bar" (
  drawn: List<Row>,
) {
  rows = [first_answer] + drawn
  for index, row in rows {
    above = rows[..index].find_last_where(each => each.is_read()) else 0
    if row is :later(none)
        and rows[above..index].any(each => each is :remark(_) | :first(_, some(_))) {
      expect refused_line(rows) == index + 1
      return
    }
  }

  expect refused_line(rows) is none
}

test "a line of question marks leaves a question unanswered" with scenarios {
  with_tool(() => {
    write_file("t", "@question rent: How much is the rent?\nThe rent is \{rent} a month.")
    write_file("a", "rent: ??")
    expect run_command("t a") == stop_for("t:2: rent is unanswered: How much is the rent?")

    write_file("t", "@question name: Who?\n@question address: Where?\n| \{name}\n| \{address}")
    write_file("a", "name: Ms Reid\naddress: 14 Mill Lane\n| ?\n| Leeds")
    expect run_command("t a") == stop_for("t:4: address is unanswered: Where?")
  })
}

test "doubtful words are printed, and question marks only matter if they're needed" with scenarios {
  letter = """
    @question name: What is the client's name?
    @question address: What is their address?
    @question rent: How much is the rent?
    @question hearing: When is the hearing?
    @question pets (yes/no): Are there pets?
    @question garden (yes/no): Is there a garden?
    | \{name}
    | \{address}

    The hearing date is \{hearing}. Is the rent \{rent}

    @clause fence if pets and garden
      Please mend the fence.
    """
  replies = """
    name: Ms Reid
    address: 14 Mill Lane
    // | Headingley
    | Leeds
    // Ask again on Monday.
    rent: £400?
    hearing: TBC
    pets: no
    garden: ??
    """
  with_tool(() => {
    write_file("t", letter)
    write_file("a", replies)
    expect document_from(run_command("t a"))
      == "Ms Reid\n14 Mill Lane\nLeeds\n\nThe hearing date is TBC. Is the rent £400?\n"

    write_file("a", replies.replace("pets: no", "pets: yes"))
    expect run_command("t a") == stop_for("t:12: garden is unanswered: Is there a garden? (yes/no)")
  })
}

table Keystroke | text: Str  | is_word: Bool {
  question_mark | "?"        | false
  space         | " "        | false
  tab           | "\t"       | false
  no_break      | "\u{a0}"   | false
  zero_width    | "\u{200b}" | false
  word          | "no"       | true
  sign          | "£"        | true
}

fn is_doubtful(line: [Keystroke]) -> Bool {
  line.has(:question_mark) and not line.any(key => key.is_word)
}

test "a question is unanswered just when it's blank, or has a line of only question marks" (
  lines: List<List<Keystroke>>,
) {
  written = lines.map(line => line.map(key => key.text).join("")).join("\n|")
  has_words = lines.any(line => line.any(key => key.is_word))
  if has_words and not lines.any(line => is_doubtful(line)) {
    expect answers_in("address:{written}").given.has("address")
  } else {
    expect answers_in("address:{written}\npets:{written}") == Answers {}
  }
}

test "a blank prints a choice as its first declaration spells it" with scenarios {
  court = """
    @question court (leeds/bradford): Which court is nearest?
    @passage claim if court is leeds: We may issue a claim in the county court at \{court}.
    """
  letter = """
    @question court (Leeds/Bradford): Which court is nearest?
    @question benefit (PIP/ESA/none): Which benefit is paid?
    @include parts/court.txt
    @passage paid if benefit is not NONE: Our client receives \{benefit}.
    """
  with_tool(() => {
    write_file("t", letter)
    write_file("parts/court.txt", court)
    write_file("a", "court: LEEDS\nbenefit: pip")
    expect document_from(run_command("t a"))
      == "We may issue a claim in the county court at Leeds. Our client receives\nPIP.\n"
  })
}

// Which of a word's letters are capitals.
type Capitals = [Bool; 4]

fn spelled(word: Str, capitals: Capitals) -> Text {
  var text = ""
  for at, is_capital in capitals {
    letter = word[at..at + 1]
    text.add(if is_capital { letter.upper_ascii() } else { letter })
  }

  text
}

fn town_letter(declared: Capitals, declared_again: Capitals, tested: Capitals) -> Text {
  declarations = [declared, declared_again].map(
    capitals => "@question town ({spelled("york", capitals)} / {spelled("hull", capitals)}): ?\n"
  )
  declarations.join("") + """
    At \{town}
    @passage minster if town is {spelled("york", tested)}: Minster
    """
}

test "capitals change how the first declaration's choice is printed, and nothing else" (
  declared: Capitals,
  declared_again: Capitals,
  tested: Capitals,
  answered: Capitals,
) {
  text = town_letter(declared, declared_again, tested)
  in_hull = "town: {spelled("hull", answered)}"
  expect brief(text, in_hull) == "At {spelled("hull", declared)}"
  expect brief(text, "town: {spelled("york", answered)}")
    == "At {spelled("york", declared)} Minster"

  expect stops(text) == "t:3: town is unanswered: ? (york/hull)"
  expect layout.page(note.paragraphs(helpers.planned(text, in_hull), "a"), 0)
    .ends_with("It applies only if town is york.\n      Asked \"?\", the answer was hull.\n")
}
