// Takes the playout system's two files into the schedule: the breaks, and the log of what aired.
import ./cards { Birthday }
import ./schedule { Schedule }
import ./sheet { Row }
import ./start { Start }

// Returns the new breaks that came too late for a script.
pub fn take_breaks(edit schedule: Schedule, text: Str, now: Start) -> List<Start> {
  var too_late = List<Start>()
  for row in sheet.rows(text, ["break", "seconds"]) {
    start = start_in(row)
    seconds = row.cell("seconds").parse_digits(10)
      else fail row.mistake("seconds has to be a whole number, from 0 up")
    length = Size.of(seconds) else fail row.mistake("seconds is too large")
    if start <= now and not schedule.breaks.has(start) { too_late.push(start) }
    schedule.set_break(start, length)
  }

  too_late
}

// Returns the birthdays that the log shows were dropped.
pub fn take_log(edit schedule: Schedule, text: Str, now: Start) -> List<Birthday> {
  var dropped = List<Birthday>()
  for row in sheet.rows(text, ["break", "aired"]) {
    start = start_in(row)

    // Its script could still be read, so its greetings mustn't get other places yet.
    if start > now { fail row.mistake("the break at {start} hasn't started yet") }
    numbers = greeting_numbers(row.cell("aired"))
      else fail row.mistake("aired has to be greeting numbers such as 1 2 3, or none")
    dropped.append(schedule.record_log(start, numbers) catch e {
      fail row.mistake(match e {
        :no_such_break => "there's no break at {start}"
        :no_such_greeting(number) => "the break at {start} has no greeting #{number}"
      })
    })
  }

  // A later line may have said that one aired after all.
  dropped.filter(birthday => schedule.was_dropped(birthday))
}

fn start_in(row: Row) -> Start {
  Start.read(row.cell("break"))
    else fail row.mistake("break has to be a time such as 2027-01-07 08:25")
}

// A blank isn't taken for "none", since it may just not have been filled in.
fn greeting_numbers(cell: Str) -> List<Int>? {
  if cell.is_empty() { return none }
  var numbers = List<Int>()
  if cell.lower_ascii() == "none" { return numbers }
  for word in cell.words() { numbers.push(try word.trim_prefix("#").parse_digits(10)) }
  numbers
}
