// These tests send files of cards, and look at the page and the saved desk.
import json
import ./report
import ./runs { Outcome, after_runs, mia }
import ./samples { at }
import ./script

const leo = "2,Leo,Patel,2022-01-07,F1,yes\n"
const left_out = "1 has a message that may reveal a surname, so the message is left out"

fn has_trace_of(outcome: Outcome, surname: Str) -> Bool {
  (script.page(outcome.desk, at(7)) + json.encode(outcome.desk)).lower_ascii().contains(surname)
}

test "a sibling's surname is left out of a joined greeting" {
  outcome = after_runs([mia("love from all the patels") + leo])
  expect outcome.spoken() == "Happy birthday to Mia and Leo, who are both 5 today!"
  expect outcome.notices == [left_out]
}

test "a sibling's surname is found in any form, whichever card comes first" {
  sent =
    each(mia("go leopatel"), mia("the pa-tels"), mia("Love from Nan Patel", other_names: "Patel"))
  files: List<Text> = each([sent + leo], [leo + sent], [sent, leo], [leo, sent], [sent, leo, sent])
  outcome = after_runs(files)
  expect outcome.notices.has(left_out) and outcome.spoken().contains("Mia")
  expect not has_trace_of(outcome, "tel")
}

test "a sibling's surname counts even if that card isn't used" {
  unused = each(
    "2,Leo,Patel,2022-01-07,F1,no",
    "2,Leo,Patel,2022-01-07,F1,withdrawn",
    "2,Leo,Patel,soon,F1,yes",
    "2,Leo,Smith-Patel,2022-06-07,f1,yes",
  )
  outcome = after_runs([mia("go leopatel"), unused])
  expect outcome.spoken() == "Happy birthday to Mia, who is 5 today!"
  expect not has_trace_of(outcome, "patel")
}

test "a message without the family's surnames is read" {
  outcome = after_runs([mia("it's Mia's day") + leo + "3,,,,F1,no"])
  expect outcome.spoken().ends_with("For Mia: it's Mia's day.")
}

test "another family's surname is left out of a message" {
  sent = mia(each("love from ivy chen", "the chens say hi", "from the chén's"))
  ivy = "3,Ivy,Chen,2022-06-01,{each("", "F2")},{each("yes", "no")}\n"
  files: List<Text> = each([sent + ivy], [sent, ivy], [ivy, sent])
  outcome = after_runs(files)
  expect outcome.spoken() == "Happy birthday to Mia, who is 5 today!"
  expect outcome.notices.has(left_out)
}

test "a stranger's surname doesn't rule out an everyday word, a first name or a longer word" {
  message = "mia loves our kitchen! Lots of love from James."
  stranger = "3,Ivy,{each("Love", "Mia", "James", "Chen")},2022-06-01,F2,yes"
  expect after_runs([mia(message, other_names: "James") + stranger]).spoken().ends_with(message)
}

test "a first name with a sibling's surname is set aside until it's mended" {
  sent = "1,{each("Mia Patel", "MiaPatel")},Jones,2022-01-07,F1,yes"
  outcome = after_runs([sent, leo])
  expect outcome.spoken() == "Happy birthday to Leo, who is 5 today!"
  expect not has_trace_of(outcome, "patel")
  expect outcome.notices
    == ["1 was set aside: first_name includes a surname that was given for its family"]
  expect report.status(outcome.desk, at(1)).contains("set aside")
}

test "a child whose first name is a sibling's surname can be sent without the family" {
  outcome = after_runs([leo, "1,Patel,Jones,2022-01-07,F1,yes", "1,Patel,Jones,2022-01-07,,yes"])
  expect outcome.spoken().ends_with("to Patel, who is 5 today!")
  expect not report.status(outcome.desk, at(1)).contains("set aside")
}

test "siblings are joined and screened even if only a repeat gives the family" {
  from_granny = "0,Mia,Jones,2022-01-07,,yes,go leopatel\n"
  expect after_runs([from_granny + mia() + leo]).spoken()
    == "Happy birthday to Mia and Leo, who are both 5 today!"
}
