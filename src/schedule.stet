// Remembers the breaks, and how far each birthday's greeting has got.
import json { Json }
import ./cards { Birthday }
import ./start { Start }

// A greeting's place. Its number counts from 1 within the break, and always means the same
// children.
pub data Slot { start: Start, number: Int }

// Each of these gets its places before the next, and is read before it.
pub type Priority = missed_last_year | dropped | ordinary

pub type Stage = scripted(Slot) | dropped | aired(Start)

// A greeting's extras are its town and its messages, which are read or left out together.
pub data Greeting { birthdays: List<Birthday>, has_extras: Bool, priority: Priority = :ordinary }

// A break is only `listed` until a run has seen it, or if it started without being issued.
pub type BreakState = listed | draft | issued

pub data Break {
  seconds: Size,
  greetings: List<Greeting> = [],
  is_logged: Bool = false,
  state: BreakState = :issued,  // Older desks issued every break.
}

pub type Schedule {
  pub readonly breaks: Map<Start, Break> = Map(),
  pub readonly stages: Map<Birthday, Stage> = Map(),  // It lacks those that never had a slot.
  pub readonly issue_until: Start? = none,            // Without it, every break is issued.
}
  // A birthday's slot is a real one, so its break's log will settle it.
  claim every birthday, stage in @stages {
    if stage is :scripted(slot) {
      @breaks.get(slot.start) is some(found) and found.greets(birthday, slot.number)
    }
  }

  // Only an issued break has greetings, so no other holds a child or needs a log.
  claim every _, booked in @breaks { booked.is_issued() or booked.greetings.is_empty() }

  // No greeting names a child twice.
  claim every _, booked in @breaks {
    every greeting in booked.greetings { are_distinct(greeting.birthdays) }
  }

  // An issued break stays issued.
  claim every method {
    every start: Start {
      if (old self).has_issued(start) { @has_issued(start) }
    }
  }

  // A birthday that has aired stays aired, so it's never free again.
  claim every method {
    every birthday: Birthday {
      if (old self).has_aired(birthday) { @has_aired(birthday) }
    }
  }

  // Only the log makes a greeting count, or takes a birthday out of its break. Until then, a
  // printed script with that greeting may be on the announcer's desk.
  claim every method except [record_log] {
    every birthday: Birthday {
      @has_aired(birthday) == (old self).has_aired(birthday)
        and if (old self).slot_of(birthday) is some(slot) {
          @slot_of(birthday)?.start == slot.start
        }
    }
  }

pub Schedule is Json
pub Greeting is Json { has_extras as "has_messages" }  // Saved desks have the older name.

pub fn Break.is_issued(self) -> Bool { @state == :issued }

pub fn Break.needs_log(self) -> Bool { not @is_logged and not @greetings.is_empty() }

fn Break.greets(self, birthday: Birthday, number: Int) -> Bool {
  1 <= number <= @greetings.size and @greetings[number - 1].birthdays.has(birthday)
}

pub spec fn are_distinct(birthdays: [Birthday]) -> Bool {
  every i in 0..birthdays.size {
    every j in 0..i { birthdays[j] != birthdays[i] }
  }
}

pub fn Schedule.new() -> Schedule { Schedule {} }

pub spec fn Schedule.has_issued(self, start: Start) -> Bool {
  @breaks.get(start) is some(found) and found.state == :issued
}

pub fn Schedule.has_aired(self, birthday: Birthday) -> Bool {
  @stages.get(birthday) is some(:aired(_))
}

// Returns the one slot in which this birthday may be greeted.
pub fn Schedule.slot_of(self, birthday: Birthday) -> Slot? {
  if @stages.get(birthday) is some(:scripted(slot)) { slot } else { none }
}

pub fn Schedule.was_dropped(self, birthday: Birthday) -> Bool {
  @stages.get(birthday) is some(:dropped)
}

pub fn Schedule.is_free(self, birthday: Birthday) -> Bool {
  claim result == (not @has_aired(birthday) and @slot_of(birthday) is none)

  @stages.get(birthday) is none | some(:dropped)
}

// Adds a break, or changes its length.
pub fn Schedule.set_break(edit self, start: Start, seconds: Size) {
  claim @breaks.get(start)?.seconds == seconds

  @breaks.get_or_insert(start, Break { seconds, state: :listed }).seconds = seconds
}

pub fn Schedule.set_issue_until(edit self, until: Start) { @issue_until = until }

// Returns the drafts that have started since `issue_breaks` last ran, in time order.
pub fn Schedule.started_drafts(self, now: Start) -> List<Start> {
  @breaks.keys().filter(start => start <= now and @breaks[start].state == :draft).sorted()
}

// Issues the breaks that are due, and makes drafts of the others that are still to start.
pub fn Schedule.issue_breaks(edit self, now: Start) {
  claim every start: Start {
    @has_issued(start) == ((old self).has_issued(start) or (old self).is_due(start, now))
  }

  for start, edit listed in @breaks {
    if listed.is_issued() { continue }
    is_held_back = @issue_until is some(until) and start > until
    listed.state = if start <= now { :listed } else if is_held_back { :draft } else { :issued }
  }
}

pub spec fn Schedule.is_due(self, start: Start, now: Start) -> Bool {
  @breaks.has(start) and now < start and if @issue_until is some(until) { start <= until }
}

pub proof fn only_an_issued_break_holds_a_child(schedule: Schedule, birthday: Birthday) {
  claim if schedule.slot_of(birthday) is some(slot) { schedule.has_issued(slot.start) }
}

// Adds a greeting to the end of a break. A birthday may move to it from within the same break.
pub fn Schedule.book(edit self, start: Start, take greeting: Greeting) {
  require @breaks.get(start) is some(found) and found.is_issued() and not found.is_logged
  proved require are_distinct(greeting.birthdays)
  proved require every birthday in greeting.birthdays {
    @is_free(birthday) or @slot_of(birthday)?.start == start
  }

  slot = Slot { start, number: @breaks[start].greetings.size + 1 }
  for birthday in greeting.birthdays { @stages[birthday] = :scripted(slot) }
  @breaks[start].greetings.push(greeting)
}

pub type LogError = no_such_break | no_such_greeting(Int)

// Records that these greetings aired in a break, and drops its others. A later line for the same
// break can add to what aired. Returns the birthdays that were dropped.
pub fn Schedule.record_log(edit self, start: Start, aired: [Int]) -> List<Birthday> {
  claim if fails { identical(self, old self) }

  // Just the children in the logged greetings come to count as greeted.
  claim if succeeds {
    every birthday: Birthday {
      @has_aired(birthday)
        == ((old self).has_aired(birthday)
          or any number in aired { (old self).breaks[start].greets(birthday, number) })
    }
  }

  // Anyone else in this break is free again, and no other break's slot is touched.
  claim if succeeds {
    every birthday: Birthday {
      if not @has_aired(birthday) and (old self).slot_of(birthday) is some(slot) {
        if slot.start == start { @is_free(birthday) } else { @slot_of(birthday) == slot }
      }
    }
  }

  edit logged = @breaks.get(start) else fail LogError.no_such_break
  if aired.first_where(number => not 1 <= number <= logged.greetings.size) is some(number) {
    fail LogError.no_such_greeting(number)
  }

  logged.is_logged = true
  mark_aired(edit @stages, aired.flat_map(number => logged.greetings[number - 1].birthdays), start)
  drop_scripted(edit @stages, logged.greetings.flat_map(greeting => greeting.birthdays), start)
}

fn mark_aired(edit stages: Map<Birthday, Stage>, greeted: [Birthday], start: Start) {
  claim every birthday: Birthday {
    if greeted.has(birthday) {
      stages.get(birthday) is some(:aired(_))
    } else {
      stages.get(birthday) == (old stages).get(birthday)
    }
  }

  for birthday in greeted {
    if stages.get(birthday) is not some(:aired(_)) { stages[birthday] = :aired(start) }
  }
}

// Drops those of the birthdays that still have a slot in this break, and returns them.
fn drop_scripted(
  edit stages: Map<Birthday, Stage>,
  birthdays: [Birthday],
  start: Start,
) -> List<Birthday> {
  claim every birthday: Birthday {
    if birthdays.has(birthday) and is_scripted_in((old stages).get(birthday), start) {
      stages.get(birthday) is some(:dropped)
    } else {
      stages.get(birthday) == (old stages).get(birthday)
    }
  }

  var dropped = List<Birthday>()
  for birthday in birthdays {
    if is_scripted_in(stages.get(birthday), start) {
      stages[birthday] = :dropped
      dropped.push(birthday)
    }
  }

  dropped
}

fn is_scripted_in(stage: Stage?, start: Start) -> Bool {
  stage is some(:scripted(slot)) and slot.start == start
}
