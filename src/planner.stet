// Finds places for waiting cards. It only ever adds to the end of a script.
import time { Date }
import ./cards { Card }
import ./desk { Desk }
import ./schedule { Greeting }
import ./script
import ./start { Start }
import ./wording

// The days to try, counted from the birthday. Late days come before early ones, since a child whose
// birthday is still to come has more chances left.
const preferred_days = [0, 1, 2, 3, -1, -2, -3]

// Each of these chooses its places before the next.
type Priority = missed_last_year | dropped | ordinary

data Opening { start: Start, seconds: Int, room: Int }

pub fn fill_breaks(edit desk: Desk, now: Start) {
  var openings = openings_by_day(desk, now)

  // A child who didn't fit along with a sibling may fit once the sibling has a place on another
  // day.
  while place_waiting(edit desk, edit openings, now.date) {}
}

// Goes through the queue once. Returns true if any card got a place.
fn place_waiting(edit desk: Desk, edit openings: Map<Date, List<Opening>>, today: Date) -> Bool {
  waiting = desk.waiting(today)
  families = waiting.filter(card => card.family is not none).group_by(card => card.family)
  var has_placed = false
  for priority in Priority.all {
    queue = waiting.filter(card => priority_of(desk, card) == priority)
    for days_late in preferred_days {
      for card in queue {
        if not desk.schedule.is_free(card.birthday) { continue }
        day = card.date().plus_days(days_late) else continue
        edit that_day = openings.get(day) else continue
        siblings = (families.get(card.family) else []).filter(
          each => desk.schedule.is_free(each.birthday) and each.is_near(day)
        )
        party = if can_join(siblings, that_day, day) { siblings } else { [card] }
        if place(edit desk, edit that_day, party, day) { has_placed = true }
      }
    }
  }

  has_placed
}

// Siblings wait for room together, unless even an empty break would be too short for them.
fn can_join(siblings: [Card], openings: [Opening], day: Date) -> Bool {
  if siblings.size < 2 { return false }
  seconds = wording.speaking_seconds(wording.greeting(siblings, day, has_messages: false))
  openings.any(opening => seconds <= opening.seconds)
}

fn priority_of(desk: Desk, card: Card) -> Priority {
  if desk.missed_last_year(card.birthday) { return :missed_last_year }
  if desk.schedule.was_dropped(card.birthday) { :dropped } else { :ordinary }
}

fn openings_by_day(desk: Desk, now: Start) -> Map<Date, List<Opening>> {
  var openings = List<Opening>()
  for start, booked in desk.schedule.breaks {
    if start <= now or booked.is_logged { continue }
    used = script.lines(desk, start).sum(line => line.seconds)
    openings.push(Opening { start, seconds: booked.seconds, room: booked.seconds - used })
  }

  openings.sorted_by(opening => opening.start).group_by(opening => opening.start.date)
}

// Books one greeting in the day's first break with room. If there's none, it tries again without
// the messages. Returns false if that doesn't fit either.
fn place(edit desk: Desk, edit openings: [Opening], party: [Card], day: Date) -> Bool {
  for has_messages in [true, false] {
    seconds = wording.speaking_seconds(wording.greeting(party, day, has_messages))
    edit opening = openings.first_where(each => seconds <= each.room) else continue
    opening.room -= seconds
    birthdays = party.map(card => card.birthday)
    desk.schedule.book(opening.start, Greeting { birthdays, has_messages })
    return true
  }

  false
}
