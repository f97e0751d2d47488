// These tests send files of cards, and look at the page and the saved desk.
import json
import ./report
import ./runs { Outcome, after_runs, mia }
import ./samples { at }
import ./script

const leo = "2,Leo,Patel,2022-01-07,F1,yes,,\n"
const left_out = "1 has a message that may reveal a surname, so the message is left out"

fn has_trace_of(outcome: Outcome, surname: Str) -> Bool {
  (script.page(outcome.desk, at(7)) + json.encode(outcome.desk)).lower_ascii().contains(surname)
}

test "a sibling's surname is left out of a joined greeting" {
  outcome = after_runs([mia("love from all the patels") + leo])
  expect outcome.spoken() == "Happy birthday to Mia and Leo, who are both 5 today!"
  expect outcome.notices == [left_out]
}

test "a sibling's surname is found in any form, whichever card comes first" {
  sent =
    each(mia("go leopatel"), mia("the pa-tels"), mia("Love from Nan Patel", other_names: "Patel"))
  files: List<Text> = each([sent + leo], [leo + sent], [sent, leo], [leo, sent], [sent, leo, sent])
  outcome = after_runs(files)
  expect outcome.notices.has(left_out) and outcome.spoken().contains("Mia")
  expect not has_trace_of(outcome, "tel")
}

test "a sibling's surname counts even if that card isn't used" {
  unused = each(
    "2,Leo,Patel,2022-01-07,F1,no,,",
    "2,Leo,Patel,2022-01-07,F1,withdrawn,,",
    "2,Leo,Patel,soon,F1,yes,,",
    "2,Leo,Smith-Patel,2022-06-07,f1,yes,,",
  )
  outcome = after_runs([mia("go leopatel"), unused])
  expect outcome.spoken() == "Happy birthday to Mia, who is 5 today!"
  expect not has_trace_of(outcome, "patel")
}

test "a message without the family's surnames is read" {
  outcome = after_runs([mia("it's Mia's day") + leo + "3,,,,F1,no,,"])
  expect outcome.spoken().ends_with("For Mia: it's Mia's day.")
}

test "another family's surname is left out of a message" {
  sent = mia(each("love from ivy chen", "the chens say hi", "from the chén's"))
  ivy = "3,Ivy,Chen,2022-06-01,{each("", "F2")},{each("yes", "no")},,\n"
  files: List<Text> = each([sent + ivy], [sent, ivy], [ivy, sent])
  outcome = after_runs(files)
  expect outcome.spoken() == "Happy birthday to Mia, who is 5 today!"
  expect outcome.notices.has(left_out)
}

test "a stranger's surname doesn't rule out an everyday word, a first name or a longer word" {
  message = "mia loves our kitchen! Lots of love from James."
  stranger = "3,Ivy,{each("Love", "Mia", "James", "Chen")},2022-06-01,F2,yes,,"
  expect after_runs([mia(message, other_names: "James") + stranger]).spoken().ends_with(message)
}

test "a first name with a sibling's surname is set aside until it's mended" {
  sent = "1,{each("Mia Patel", "MiaPatel")},Jones,2022-01-07,F1,yes,,"
  outcome = after_runs([sent, leo])
  expect outcome.spoken() == "Happy birthday to Leo, who is 5 today!"
  expect not has_trace_of(outcome, "patel")
  expect outcome.notices
    == ["1 was set aside: first_name includes a surname that was given for its family"]
  expect report.status(outcome.desk, at(1)).contains("set aside")
}

test "a child whose first name is a sibling's surname can be sent without the family" {
  outcome =
    after_runs([leo, "1,Patel,Jones,2022-01-07,F1,yes,,", "1,Patel,Jones,2022-01-07,,yes,,"])
  expect outcome.spoken().ends_with("to Patel, who is 5 today!")
  expect not report.status(outcome.desk, at(1)).contains("set aside")
}

test "a correction can show that a filed first name has the surname" {
  correction = "1,{each("Mia", "Mia Jones")},Jones,2022-01-07,,yes,,"
  expect after_runs(["1,Mia Jones,Smith,2022-01-07,,yes,,", correction]).spoken() == ""
}

test "a child whose family gives two surnames is greeted once" {
  other = "3,Mia,Smith-Jones,2022-01-07,F1,yes,,\n"
  files: List<Text> = each([mia() + other], [mia(), other])
  outcome = after_runs(files)
  expect outcome.spoken() == "Happy birthday to Mia, who is 5 today!"
  expect outcome.notices
    == ["3 was set aside: its family's card 1 has the same first name and birthday"]
}

table Spelling | typed: Str {
  usual        | "Mia,Jones"
  capitals     | "MIA,JONES"
  double       | "Mia,Smith-Jones"
  slip         | "mia,Jnoes"
}

type Permission = yes | no | withdrawn
type Number = Int where 1 <= it <= 4
type Run = List<(Number, Spelling, Permission)> where it.size <= 5

test "whatever a family sends for one child, the script has that child at most once" (
  runs: [Run; 3],
) {
  files = runs[..].map(run => {
    run
      .map(((number, spelling, said)) => "{number},{spelling.typed},2022-01-07,F1,{said.name},,\n")
      .join("")
  })

  expect after_runs(files).spoken().lower_ascii().count("mia") <= 1
}

test "a correction can show that a filed message has the surname" {
  sent = "1,Mia,Lvoe,2022-01-07,,yes,From the Love family,"
  outcome = after_runs([sent, sent.replace("Lvoe", "Love")])
  expect outcome.spoken() == "Happy birthday to Mia, who is 5 today!"
  expect outcome.notices
    == ["1 was set aside: its number belongs to another child's card", left_out]
}

test "a surname that's sent under a card's number is never read from it, even if that line fails" {
  (first_name, message) = each(
    ("Mia Best", ""),
    ("Mia", "From the Best family"),
    ("Mia", "go miabest"),
    ("Mia", "the be-sts"),
  )
  family = each("", "F1")
  sent = "1,{first_name},Bset,2022-01-07,{family},yes,{message},\n"
  again =
    "1,{each("Mia", "Mia Best", "")},Best,{each("2022-01-07", "soon")},{each(family, "F2")},yes,,\n"
  files: List<Text> = each([sent + again], [sent, again])
  outcome = after_runs(files)
  expect not names.key(outcome.spoken()).contains("best")
  expect outcome.spoken().contains("Mia") == (first_name == "Mia")
}

test "siblings are joined and screened even if only a repeat gives the family" {
  from_granny = "0,Mia,Jones,2022-01-07,,yes,go leopatel,\n"
  expect after_runs([from_granny + mia() + leo]).spoken()
    == "Happy birthday to Mia and Leo, who are both 5 today!"
}

test "strangers whose family is N/A are greeted apart" {
  outcome = after_runs([
    """
      1,Mia,Jones,2022-01-07,N/A,yes,,
      2,Leo,Patel,2021-01-07,N/A,yes,,
      3,Mia,Chen,2019-01-07,N/A,yes,,
      """,
  ])
  expect outcome.notices == [] and outcome.spoken().count("Happy birthday") == 3
}

table NoFamily    | word: Str {
  not_applicable  | "na"
  nothing         | "none"
  nil             | "nil"
  no              | "no"
  unknown         | "unknown"
  zero            | "0"
  to_be_confirmed | "tbc"
}

table Mark | text: Str {
  nothing  | ""
  slash    | "/"
  dot      | "."
  dash     | "-"
  space    | " "
  query    | "?"
}

// Whether a letter is a capital, and what follows it.
type Keystroke = (Bool, Mark)

fn strangers(family: Str) -> Outcome {
  after_runs([
    """
      1,Mia,Jones,2022-01-07,{family},yes,Love from Taylor,Taylor
      2,Leo,Taylor,2021-01-07,{family},yes,,
      3,Mia,Chen,2019-01-07,{family},yes,,
      4,Taylor,Singh,2018-01-07,{family},yes,,
      """,
  ])
}

fn as_typed(word: Str, before: Mark, keystrokes: [Keystroke]) -> Text {
  var typed = copy before.text
  for at, letter in word.bytes {
    (is_capital, after) = keystrokes[at]
    typed.add("{Char(if is_capital { letter.upper_ascii() } else { letter })}{after.text}")
  }

  typed
}

test "however no family is written, the desk ends up as if it were blank" (
  said: NoFamily,
  before: Mark,
  keystrokes: [Keystroke; 7],
) {
  typed = as_typed(said.word, before, keystrokes)
  expect json.encode(strangers(typed).desk) == json.encode(strangers("").desk)
}

test "any other reference makes a family" {
  expect strangers(each("Nash", "No. 1", "00", "10", "N", "unknown 2")).spoken()
    == "Happy birthday to Mia, who is 5 today, and to Leo, who is 6 today!"
}

const no_surname = "1 was set aside: surname is missing, and is needed to spot repeats"

test "a card whose surname is a placeholder is set aside" {
  outcome = after_runs(["1,Kit Marsh,{each("N/A", "none", "Unknown", "TBC")},2019-01-07,,yes,,"])
  expect outcome.notices == [no_surname] and outcome.spoken() == ""
}

table NoSurname   | word: Str {
  not_applicable  | "n/a"
  nothing         | "none"
  unknown         | "unknown"
  to_be_confirmed | "tbc"
}

// Sends a line with this surname for a new child or a filed one. The other cards have the words
// that a placeholder could be mistaken for.
fn with_surname(surname: Str, number: Number, child: Str, said: Permission) -> Outcome {
  after_runs([
    """
      1,Mia,Jones,2022-01-07,F1,yes,second to none,
      2,Na,Kim,2021-01-07,F1,yes,off into the unknown,
      3,Ada,Okafor,2020-01-07,,yes,party tbc,
      """,
    "{number},{child.replace("?", surname)},{said.name},,",
  ])
}

test "however no surname is written, any line does what it would with a blank" (
  placeholder: NoSurname,
  before: Mark,
  keystrokes: [Keystroke; 7],
  number: Number,
  said: Permission,
) {
  child = each("Mia,?,2022-01-07,F1", "Ada,?,2020-01-07,", "Kit Marsh,?,2019-01-07,F1")
  outcome = with_surname(as_typed(placeholder.word, before, keystrokes), number, child, said)
  with_blank = with_surname("", number, child, said)
  expect outcome.notices == with_blank.notices
  expect json.encode(outcome.desk) == json.encode(with_blank.desk)
}

test "a surname that only looks like a placeholder is a name" {
  surname = each("Na", "NA", "N.A.", "No", "Nil", "Noné", "Nones", "Kim/Na")
  outcome = after_runs(["1,Jin,{surname},2022-01-07,,yes,,"])
  expect outcome.notices == [] and outcome.spoken() == "Happy birthday to Jin, who is 5 today!"
}

test "the child's surname is left out of a message that spells it another way" {
  (surname, word) = each(("Kelly", "the kellies"), ("Müller", "the muellers"), ("Fox", "foxfamily"))
  outcome = after_runs(["1,Mia,{surname},2022-01-07,,yes,love from {word},"])
  expect outcome.spoken() == "Happy birthday to Mia, who is 5 today!"
  expect outcome.notices == [left_out]
}
