import ./identity
import ./runs { after_runs }

const left_out = "1 has a message that may reveal a surname, so the message is left out"

test "a correction can show that a filed first name has the surname" {
  correction = "1,{each("Mia", "Mia Jones")},Jones,2022-01-07,,yes"
  expect after_runs(["1,Mia Jones,Smith,2022-01-07,,yes", correction]).spoken() == ""
}

test "a correction can show that a filed message has the surname" {
  sent = "1,Mia,Lvoe,2022-01-07,,yes,From the Love family"
  outcome = after_runs([sent, sent.replace("Lvoe", "Love")])
  expect outcome.spoken() == "Happy birthday to Mia, who is 5 today!"
  expect outcome.notices
    == ["1 was set aside: its number belongs to another child's card", left_out]
}

test "a surname that's sent under a card's number is never read from it, even if that line fails" {
  (first_name, message) = each(
    ("Mia Best", ""),
    ("Mia", "From the Best family"),
    ("Mia", "go miabest"),
    ("Mia", "the be-sts"),
  )
  family = each("", "F1")
  sent = "1,{first_name},Bset,2022-01-07,{family},yes,{message}\n"
  again =
    "1,{each("Mia", "Mia Best", "")},Best,{each("2022-01-07", "soon")},{each(family, "F2")},yes\n"
  files: List<Text> = each([sent + again], [sent, again])
  outcome = after_runs(files)
  expect not identity.key(outcome.spoken()).contains("best")
  expect outcome.spoken().contains("Mia") == (first_name == "Mia")
}
