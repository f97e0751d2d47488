import ./samples { at, card }

fn mia() -> Birthday { card(1, "Mia").birthday }
fn leo() -> Birthday { card(2, "Leo").birthday }
fn alone(birthday: Birthday) -> Greeting { Greeting { birthdays: [birthday], has_extras: true } }

fn mia_then_leo() -> Schedule {
  var schedule = Schedule.new()
  schedule.set_break(at(7), 30)
  schedule.set_break(at(8), 30)
  schedule.issue_breaks(at(1))
  schedule.book(at(7), alone(mia()))
  schedule.book(at(7), alone(leo()))
  schedule
}

test "a greeting that's only scripted neither counts nor is free" {
  var schedule = mia_then_leo()
  schedule.set_break(at(7), 0)
  expect schedule.slot_of(leo()) == Slot { start: at(7), number: 2 }
  expect not schedule.has_aired(leo()) and not schedule.is_free(leo())
}

test "the log counts what aired and frees the rest" {
  var schedule = mia_then_leo()
  expect schedule.record_log(at(7), [1]) == [leo()]
  expect schedule.has_aired(mia()) and schedule.is_free(leo())
}

test "reading a log again leaves a requeued greeting in its new slot" {
  var schedule = mia_then_leo()
  _ = schedule.record_log(at(7), [1])
  schedule.book(at(8), alone(leo()))
  expect schedule.record_log(at(7), [1]) == [] and schedule.record_log(at(7), []) == []
  expect schedule.has_aired(mia()) and schedule.slot_of(leo())?.start == at(8)
}

test "a correction that a dropped greeting did air takes away its new slot" {
  var schedule = mia_then_leo()
  _ = schedule.record_log(at(7), [1])
  schedule.book(at(8), alone(leo()))
  _ = schedule.record_log(at(7), [2])
  expect schedule.slot_of(leo()) is none
  expect schedule.record_log(at(8), []) == [] and schedule.has_aired(leo())
}

test "a log has to name a break and its greetings" {
  var schedule = mia_then_leo()
  expect schedule.record_log(at(9), []) fails :no_such_break
  expect schedule.record_log(at(7), [1, each(0, 3)]) fails :no_such_greeting(_)
}

fn states(schedule: Schedule) -> List<BreakState> { schedule.breaks.map((_, each) => each.state) }

test "a break is issued if it's still to start and due, and stays so" {
  var schedule = Schedule.new()
  for day in [6, 7, 8] { schedule.set_break(at(day), 30) }
  schedule.set_issue_until(at(7))
  schedule.issue_breaks(at(6))
  expect states(schedule) == [:listed, :issued, :draft]

  // The last time counts, even if it's earlier.
  schedule.set_issue_until(at(6))
  schedule.set_break(at(7), 0)
  schedule.set_break(at(7, "07:00"), 30)
  schedule.issue_breaks(at(6))
  expect states(schedule) == [:listed, :issued, :draft, :draft]

  schedule.set_issue_until(at(31))
  schedule.issue_breaks(at(7, "07:00"))
  expect states(schedule) == [:listed, :issued, :issued, :listed]
}

test "whether a greeting has its extras is saved as has_messages, as it always was" {
  has_extras = each(false, true)
  saved = `{"birthdays":[],"has_messages":?,"priority":"ordinary"}`.replace("?", "{has_extras}")
  expect json.decode<Greeting>(saved) == Greeting { birthdays: [], has_extras }
  expect json.encode(Greeting { birthdays: [], has_extras }) == saved
}
