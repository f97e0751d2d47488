// These tests send words such as N/A and tbc in place of a family or a surname.
import json
import ./runs { Outcome, after_runs }

test "strangers whose family is N/A are greeted apart" {
  outcome = after_runs([
    """
      1,Mia,Jones,2022-01-07,N/A,yes
      2,Leo,Patel,2021-01-07,N/A,yes
      3,Mia,Chen,2019-01-07,N/A,yes
      """,
  ])
  expect outcome.notices == [] and outcome.spoken().count("Happy birthday") == 3
}

table NoFamily    | word: Str {
  not_applicable  | "na"
  nothing         | "none"
  nil             | "nil"
  no              | "no"
  unknown         | "unknown"
  zero            | "0"
  to_be_confirmed | "tbc"
}

table Mark | text: Str {
  nothing  | ""
  slash    | "/"
  dot      | "."
  dash     | "-"
  space    | " "
  query    | "?"
}

// Whether a letter is a capital, and what follows it.
type Keystroke = (Bool, Mark)

fn strangers(family: Str) -> Outcome {
  after_runs([
    """
      1,Mia,Jones,2022-01-07,{family},yes,Love from Taylor,Taylor
      2,Leo,Taylor,2021-01-07,{family},yes
      3,Mia,Chen,2019-01-07,{family},yes
      4,Taylor,Singh,2018-01-07,{family},yes
      """,
  ])
}

fn as_typed(word: Str, before: Mark, keystrokes: [Keystroke]) -> Text {
  var typed = copy before.text
  for at, letter in word.bytes {
    (is_capital, after) = keystrokes[at]
    typed.add("{Char(if is_capital { letter.upper_ascii() } else { letter })}{after.text}")
  }

  typed
}

test "however no family is written, the desk ends up as if it were blank" (
  said: NoFamily,
  before: Mark,
  keystrokes: [Keystroke; 7],
) {
  typed = as_typed(said.word, before, keystrokes)
  expect json.encode(strangers(typed).desk) == json.encode(strangers("").desk)
}

test "any other reference makes a family" {
  expect strangers(each("Nash", "No. 1", "00", "10", "N", "unknown 2")).spoken()
    == "Happy birthday to Mia, who is 5 today, and to Leo, who is 6 today!"
}

const no_surname = "1 was set aside: surname is missing, and is needed to spot repeats"

test "a card whose surname is a placeholder is set aside" {
  outcome = after_runs(["1,Kit Marsh,{each("N/A", "none", "Unknown", "TBC")},2019-01-07,,yes"])
  expect outcome.notices == [no_surname] and outcome.spoken() == ""
}

table NoSurname   | word: Str {
  not_applicable  | "n/a"
  nothing         | "none"
  unknown         | "unknown"
  to_be_confirmed | "tbc"
}

type Permission = yes | no | withdrawn
type Number = Int where 1 <= it <= 4

// Sends a line with this surname for a new child or a filed one. The other cards have the words
// that a placeholder could be mistaken for.
fn with_surname(surname: Str, number: Number, child: Str, said: Permission) -> Outcome {
  after_runs([
    """
      1,Mia,Jones,2022-01-07,F1,yes,second to none
      2,Na,Kim,2021-01-07,F1,yes,off into the unknown
      3,Ada,Okafor,2020-01-07,,yes,party tbc
      """,
    "{number},{child.replace("?", surname)},{said.name}",
  ])
}

test "however no surname is written, any line does what it would with a blank" (
  placeholder: NoSurname,
  before: Mark,
  keystrokes: [Keystroke; 7],
  number: Number,
  said: Permission,
) {
  child = each("Mia,?,2022-01-07,F1", "Ada,?,2020-01-07,", "Kit Marsh,?,2019-01-07,F1")
  outcome = with_surname(as_typed(placeholder.word, before, keystrokes), number, child, said)
  with_blank = with_surname("", number, child, said)
  expect outcome.notices == with_blank.notices
  expect json.encode(outcome.desk) == json.encode(with_blank.desk)
}

test "a surname that only looks like a placeholder is a name" {
  surname = each("Na", "NA", "N.A.", "No", "Nil", "Noné", "Nones", "Kim/Na")
  outcome = after_runs(["1,Jin,{surname},2022-01-07,,yes"])
  expect outcome.notices == [] and outcome.spoken() == "Happy birthday to Jin, who is 5 today!"
}
