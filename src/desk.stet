// All that the program remembers between runs.
import json { Json }
import time { Date }
import ./cards { Birthday, Card, are_for_distinct_birthdays }
import ./inbox { Inbox }
import ./schedule { Schedule }

pub data Desk { inbox: Inbox, schedule: Schedule }

pub Desk is Json { is_saved = true }

pub fn Desk.new() -> Desk { Desk { inbox: Inbox.new(), schedule: Schedule.new() } }

// Returns the cards that have no slot and still could air, in order of their numbers.
pub fn Desk.waiting(self, today: Date) -> List<Card> {
  claim are_for_distinct_birthdays(result)

  @inbox.cards_for(@inbox.permitted.keys())
    .filter(card => @schedule.is_free(card.birthday) and not card.is_too_late(today))
    .sorted_by(card => card.number)
}

// Returns true if the child had a usable card for the birthday before this one, and it never aired.
pub fn Desk.missed_last_year(self, birthday: Birthday) -> Bool {
  previous = birthday.year_before() else return false
  @inbox.card_for(previous) is not none and not @schedule.has_aired(previous)
}
