// A template's questions, and a client's answers to them.
import ./comments
import ./names
import ./source { Place }

// A question with no choices takes any words as its answer.
pub data Question {
  wording: Text,
  choices: List<Text>,         // These are in lower case, as answers and conditions have them.
  spellings: Map<Text, Text>,  // Each choice as the template writes it.
  place: Place,
}

// An answer as the document shows it.
pub fn Question.printed(self, answer: Str) -> Str {
  from self, answer

  if @choices.is_empty() { return answer }
  @spellings.get(answer) else panic("an answer that isn't a choice is refused")
}

pub fn declared(questions: Map<Text, Question>, name: Str, place: Place) -> read Question {
  from questions

  questions.get(name) else fail place.mistake("no @question above this line is named {name}")
}

pub data Answers {
  given: Map<Text, Text> = Map(),  // A question that isn't here is unanswered.
  unasked: List<Text> = [],        // The file's names that aren't the template's questions.
}

data Entry { text: Text, place: Place }

fn is_only_question_marks(line: Str) -> Bool {
  line.has('?') and line.char_list().all(c => c == '?' or source.is_invisible(c))
}

// One line that isn't known, as in an address, leaves the whole answer unknown.
fn is_unanswered(text: Str) -> Bool {
  text.is_empty() or text.lines().any(line => is_only_question_marks(line))
}

// Returns none if the words leave the question unanswered.
fn Question.interpret(self, text: Str, place: Place) -> Text? {
  claim if text == "" or text == "?" { succeeds and result is none }
  claim if is_unanswered(text) { succeeds and result is none }
  claim if succeeds and result is none { text == "" or text.has('?') }

  // An answer is never guessed at: it's the client's own words, or a choice that they spell out.
  claim if succeeds and not is_unanswered(text) {
    result is some(answer)
      and if @choices.is_empty() {
        answer == text
      } else {
        answer == text.lower_ascii() and @choices.has(answer)
      }
  }

  if is_unanswered(text) { return none }
  if @choices.is_empty() { return text }

  choice = text.lower_ascii()
  if not @choices.has(choice) {
    fail place.mistake(
      "expected {@choices.join("/")}, or ? if it isn't known, but found \"{text}\""
    )
  }

  choice
}

fn parse_entries(file: Str, contents: Str) -> Map<Text, Entry> {
  var entries = Map<Text, Entry>(), latest: Text? = none
  for line in source.flat_lines(file, contents) {
    // Any other comment could be the first line of the answer that this line belongs to.
    if line.text.starts_with("|")
        and not line.comments.all(comment => comment.words.starts_with("|")) {
      fail line.place.mistake(
        "a | line can't carry an answer on past a comment. Comment this line out too, or move the comment"
      )
    }

    if line.text.strip_prefix("|") is some(more) and latest is some(name) {
      comments.refuse_among(more, :answers, line.place)
      edit entry = entries.get(name) else panic("the latest name has an entry")
      entry.text.add("\n{source.trim(more)}")
      continue
    }

    (before, some(text)) = line.text.cut(':')
      else fail line.place.mistake("expected a question's name, a colon and the answer")

    name = names.parse(before, "a question's name", line.place)
    if entries.get(name) is some(first) {
      fail line.place.mistake("{name} is already answered at {first.place}")
    }

    comments.refuse_among(text, :answers, line.place)
    entries[name] = Entry { text, place: line.place }
    latest = name
  }

  entries
}

pub fn parse(file: Str, contents: Str, questions: Map<Text, Question>) -> Answers {
  var answers = Answers {}
  for name, entry in parse_entries(file, contents) {
    question = questions.get(name) else {
      answers.unasked.push(name)
      continue
    }

    if question.interpret(source.trim(entry.text), entry.place) is some(answer) {
      answers.given[name] = answer
    }
  }

  answers
}
