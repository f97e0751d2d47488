import ./samples { at, card }
import ./schedule { Greeting }

fn birthdays() -> List<Birthday> { [card(1, "Mia").birthday, card(2, "Leo").birthday] }

// Returns who was dropped from a break with a greeting for each of the birthdays.
fn dropped_by(lines: Str) -> List<Birthday> {
  var schedule = Schedule.new()
  _ = take_breaks(edit schedule, "break,seconds\n2027-01-07 08:00,30\n2027-01-07 09:00,30", at(6))
  schedule.issue_breaks(at(6))
  for birthday in birthdays() {
    schedule.book(at(7), Greeting { birthdays: [birthday], has_extras: true })
  }

  take_log(edit schedule, "break,aired\n{lines}", at(7, "08:30"))
}

test "a break's last length counts, and one that's new but has started is pointed out once" {
  var schedule = Schedule.new()
  text = "break,seconds\n2027-01-07 08:00,30\n2027-01-08 08:00,30\n2027-01-08T08:00,0\n"
  expect take_breaks(edit schedule, text, at(7)) == [at(7)]
  expect take_breaks(edit schedule, text, at(7)) == []
  expect schedule.breaks[at(8)].seconds == 0
}

test "a bad break is refused" {
  var schedule = Schedule.new()
  line = each("8am,30", "2027-01-07 08:00,{each("", "-1", "7.5", "999999999999999999")}")
  expect take_breaks(edit schedule, "break,seconds\n{line}", at(6)) fails sheet.Mistake {
    line: 2,
    ..,
  }
}

expect dropped_by("2027-01-07 08:00,None") == birthdays()
expect dropped_by("2027-01-07 08:00,2") == [birthdays()[0]]
expect dropped_by("2027-01-07 08:00,#2  #1") == []
expect dropped_by("2027-01-07 08:00,1\n2027-01-07 08:00,2") == []

test "a doubtful log is refused" {
  (line, why) = each(
    ("2027-01-07 08:00,", "aired has to be greeting numbers such as 1 2 3, or none"),
    ("2027-01-07 08:00,1-2", "aired has to be greeting numbers such as 1 2 3, or none"),
    ("2027-01-07 08:00,12", "the break at 2027-01-07 08:00 has no greeting #12"),
    ("2027-01-07 08:01,1", "there's no break at 2027-01-07 08:01"),
    ("2027-01-07 09:00,none", "the break at 2027-01-07 09:00 hasn't started yet"),
  )
  expect dropped_by(line) fails sheet.Mistake { line: 2, reason } and reason == why
}
