// All that the program remembers between runs.
import json { Json }
import ./cards { Birthday, Card, are_for_distinct_birthdays }
import ./inbox { Inbox }
import ./schedule { Schedule }
import ./start { Start }

pub data Desk {
  inbox: Inbox,
  schedule: Schedule,

  // The last run's draft places. They're kept out of the schedule, so they can't hold a child.
  drafted: Map<Birthday, Start> = Map(),
}

pub Desk is Json { is_saved = true }

pub fn Desk.new() -> Desk { Desk { inbox: Inbox.new(), schedule: Schedule.new() } }

// Returns the draft that this birthday is planned for, unless that has started.
pub fn Desk.draft_place(self, birthday: Birthday, now: Start) -> Start? {
  start = try @drafted.get(birthday)
  if start > now { start } else { none }
}

pub fn Desk.needs_place(self, birthday: Birthday, now: Start) -> Bool {
  @schedule.is_free(birthday) and @draft_place(birthday, now) is none
}

// Returns the cards that have no place and still could air, in order of their numbers.
pub fn Desk.waiting(self, now: Start) -> List<Card> {
  claim are_for_distinct_birthdays(result)

  @inbox.cards_for(@inbox.permitted.keys())
    .filter(card => @needs_place(card.birthday, now) and not card.is_too_late(now.date))
    .sorted_by(card => card.number)
}

// Returns true if the child had a usable card for the birthday before this one, and it never aired.
pub fn Desk.missed_last_year(self, birthday: Birthday) -> Bool {
  previous = birthday.year_before() else return false
  @inbox.card_for(previous) is not none and not @schedule.has_aired(previous)
}
