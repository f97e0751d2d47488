import time { Date }
import ./runs { after_runs, mia, take_lines }
import ./samples { date, today }

fn to_check(edit inbox: Inbox, lines: Str, day: Date = today()) -> List<Int> {
  take_lines(edit inbox, lines, day)
    .filter(notice => notice.needs_fixing())
    .map(notice => notice.card)
}

test "another first name, birthday or family is another child, and the same surname a repeat" {
  var inbox = Inbox.new()
  (other, queries) = each(
    ("2,Leo,Smith,2022-01-07,F1,yes", 0),
    ("2,Mia,Smith,2022-01-08,F1,yes", 0),
    ("2,Mia,Smith,2022-01-07,F2,yes", 1),
    ("2,Mia,Smith,2022-01-07,,yes", 1),
    ("2,Mia,Jones,2022-01-07,F1,yes", 0),
  )
  expect to_check(edit inbox, mia() + other).size == queries and inbox.card_numbered(2) is not none
}

test "a surname can be mended by stopping the first card, but a withdrawal still holds" {
  var inbox = Inbox.new()
  said = each("no", "withdrawn")
  expect to_check(edit inbox, "{mia()}1,,,,,{said}\n2,Mia,Smith,2022-01-07,F1,yes") == []
  expect (inbox.usable_card(2) is none) == (said == "withdrawn")
}

test "a card can be sent again with the right surname" {
  var inbox = Inbox.new()
  expect to_check(edit inbox, mia() + "2,Mia,Smith,2022-01-07,F1,yes") == [2]
  expect to_check(edit inbox, "2,Mia,Jones,2022-01-07,F1,yes") == []
}

test "a child may have a new surname next year, even if the old file is read again" {
  var inbox = Inbox.new()
  expect to_check(edit inbox, mia()) == []
  renamed = "2,Mia,Smith,2022-01-07,F1,yes\n"
  expect to_check(edit inbox, each(mia() + renamed, renamed + mia()), date("2028-01-01")) == []
}

test "an old file's repeats and refused lines stay as they were next year" {
  var inbox = Inbox.new()
  lines = mia() + "2,Mia,Jones,2022-01-07,F1,yes\n3,Mia,Smith,2022-01-07,F1,yes"
  expect to_check(edit inbox, lines) == [3]
  expect to_check(edit inbox, lines, date("2028-01-01")) == [3] and inbox.permitted.size == 1
}

test "a withdrawal of the refused card stops the child" {
  var inbox = Inbox.new()
  lines = mia() + "2,Mia,Smith,2022-01-07,F1,yes\n2,,,,,withdrawn"
  expect to_check(edit inbox, lines) == [2] and inbox.card_for(inbox.birthdays[1]) is none
}

test "29 February and the 28th are one birthday in other years" {
  var inbox = Inbox.new()
  lines = "1,Mia,Jones,2024-02-29,F1,yes\n2,Mia,Jones,2024-02-28,F1,yes"
  expect to_check(edit inbox, lines) == [2]
}

test "a child whose family gives two surnames is greeted once" {
  other = "3,Mia,Smith-Jones,2022-01-07,F1,yes\n"
  files: List<Text> = each([mia() + other], [mia(), other])
  outcome = after_runs(files)
  expect outcome.spoken() == "Happy birthday to Mia, who is 5 today!"
  expect outcome.notices
    == ["3 was set aside: its family's card 1 has the same first name and birthday"]
}

table Spelling | typed: Str {
  usual        | "Mia,Jones"
  capitals     | "MIA,JONES"
  double       | "Mia,Smith-Jones"
  slip         | "mia,Jnoes"
}

type Permission = yes | no | withdrawn
type Number = Int where 1 <= it <= 4
type Run = List<(Number, Spelling, Permission)> where it.size <= 5

test "whatever a family sends for one child, the script has that child at most once" (
  runs: [Run; 3],
) {
  files = runs[..].map(run => {
    run
      .map(((number, spelling, said)) => "{number},{spelling.typed},2022-01-07,F1,{said.name}\n")
      .join("")
  })

  expect after_runs(files).spoken().lower_ascii().count("mia") <= 1
}
