// Finds places for waiting cards. It plans the drafts afresh, but never takes an issued place away.
import time { Date }
import ./cards { Birthday, Card, are_for_distinct_birthdays }
import ./desk { Desk }
import ./schedule { Greeting, Priority, Schedule, Slot }
import ./script
import ./start { Start }
import ./wording

// The days to try, counted from the birthday. Late days come before early ones, since a child whose
// birthday is still to come has more chances left.
const preferred_days = [0, 1, 2, 3, -1, -2, -3]

// Who chooses a place, in order. A child who missed out stops waiting for room with a sibling
// before anyone else can take the gaps.
table Round       | priority: Priority | joins_siblings: Bool {
  missed_together | :missed_last_year  | true
  missed_alone    | :missed_last_year  | false
  dropped         | :dropped           | true
  ordinary        | :ordinary          | true
}

data Opening { start: Start, seconds: Int, room: Int }

// Empties the drafts, issues the breaks that are due, and then plans both kinds together.
pub fn fill_breaks(edit desk: Desk, now: Start) {
  desk.drafted = Map()
  issue_and_plan(edit desk, now)
}

fn issue_and_plan(edit desk: Desk, now: Start) {
  // Just the breaks that are due come to be issued.
  claim every start: Start {
    desk.schedule.has_issued(start)
      == ((old desk).schedule.has_issued(start) or (old desk).schedule.is_due(start, now))
  }

  claim keeps_issued_places((old desk).schedule, desk.schedule)

  desk.schedule.issue_breaks(now)
  starts = open_breaks(desk, now)
  for start in starts { rebook_siblings(edit desk, start) }
  var openings =
    starts.map(start => opening_at(desk, start)).group_by(opening => opening.start.date)

  // A child who didn't fit along with a sibling may fit once the sibling has a place on another
  // day.
  while place_waiting(edit desk, edit openings, now) {}
}

// Each child who had an issued place is still in that break.
spec fn keeps_issued_places(before: Schedule, after: Schedule) -> Bool {
  every birthday: Birthday {
    if before.slot_of(birthday) is some(slot) { after.slot_of(birthday)?.start == slot.start }
  }
}

pub proof fn earlier_drafts_make_no_difference(one: Desk, other: Desk, now: Start) {
  require identical(one.inbox, other.inbox), identical(one.schedule, other.schedule)
  claim if after_planning(one, now) returns first and after_planning(other, now) returns second {
    identical(first, second)
  }
}

// Only the proof above uses this, since a claim can't edit a desk.
fn after_planning(take desk: Desk, now: Start) -> Desk {
  fill_breaks(edit desk, now)
  desk
}

// Goes through the queue once. Returns true if any card got a place.
fn place_waiting(edit desk: Desk, edit openings: Map<Date, List<Opening>>, now: Start) -> Bool {
  claim keeps_issued_places((old desk).schedule, desk.schedule)

  waiting = desk.waiting(now)
  families = families_of(waiting)
  last_listed = desk.schedule.breaks.keys().max()?.date else return false
  due = waiting.filter(card => has_turn(card, last_listed))
  var has_placed = false
  for round in Round.all {
    queue = due.filter(card => priority_of(desk, card) == round.priority)
    for days_late in preferred_days {
      for card in queue {
        if not desk.needs_place(card.birthday, now) { continue }
        day = card.date().plus_days(days_late) else continue
        edit that_day = openings.get(day) else continue
        siblings = free_on(desk, families.get(card.family) else [], day, now)
        is_joined = round.joins_siblings and can_join(siblings, that_day, day)
        party = if is_joined { siblings } else { [card] }
        priority = party_priority(desk, party, round, last_listed)
        if place(edit desk, edit that_day, party, day, priority) { has_placed = true }
      }
    }
  }

  has_placed
}

// Until a break is listed for the birthday or later, a child could only be greeted early. So they
// wait, unless they're joined to a sibling's greeting.
fn has_turn(card: Card, last_listed: Date) -> Bool { card.date() <= last_listed }

// A sibling who's joined early has had no turn, but still keeps their priority within the script.
fn party_priority(desk: Desk, party: [Card], round: Round, last_listed: Date) -> Priority {
  var best = round.priority
  for card in party {
    if has_turn(card, last_listed) { continue }
    priority = priority_of(desk, card)
    if Int(priority) < Int(best) { best = priority }
  }

  best
}

fn families_of(waiting: [Card]) -> Map<Text?, List<Card>> {
  proved require are_for_distinct_birthdays(waiting)
  claim every _, family in result { are_for_distinct_birthdays(family) }

  waiting.filter(card => card.family is not none).group_by(card => card.family)
}

// Returns those of a family who could be given a place on this day.
fn free_on(desk: Desk, family: [Card], day: Date, now: Start) -> List<Card> {
  claim if are_for_distinct_birthdays(family) { are_for_distinct_birthdays(result) }
  claim every card in result { desk.schedule.is_free(card.birthday) }

  family.filter(card => desk.needs_place(card.birthday, now) and card.is_near(day))
}

// Siblings wait for room together, unless even an empty break would be too short for them.
fn can_join(siblings: [Card], openings: [Opening], day: Date) -> Bool {
  if siblings.size < 2 { return false }
  seconds = wording.speaking_seconds(wording.greeting(siblings, day, has_extras: false))
  openings.any(opening => seconds <= opening.seconds)
}

fn priority_of(desk: Desk, card: Card) -> Priority {
  if desk.missed_last_year(card.birthday) { return :missed_last_year }
  if desk.schedule.was_dropped(card.birthday) { :dropped } else { :ordinary }
}

fn open_breaks(desk: Desk, now: Start) -> List<Start> {
  desk.schedule.breaks.keys()
    .filter(start => start > now and not desk.schedule.breaks[start].is_logged)
    .sorted()
}

fn opening_at(desk: Desk, start: Start) -> Opening {
  seconds = desk.schedule.breaks[start].seconds
  Opening { start, seconds, room: seconds - script.seconds_of(script.lines(desk, start)) }
}

// If a joined greeting has lost one of its children, the others get a new one in the same break.
fn rebook_siblings(edit desk: Desk, start: Start) {
  claim keeps_issued_places((old desk).schedule, desk.schedule)

  for at, greeting in copy desk.schedule.breaks[start].greetings {
    remaining = script.usable_cards(desk, Slot { start, number: at + 1 }, greeting)
    if 0 < remaining.size < greeting.birthdays.size {
      desk.schedule.book(start, Greeting {
        ..greeting,
        birthdays: remaining.map(card => card.birthday),
      })
    }
  }
}

// Books or drafts one greeting in the day's first break with room. If there's none, it tries again
// without the town and messages. Returns false if that doesn't fit either.
fn place(
  edit desk: Desk,
  edit openings: [Opening],
  party: [Card],
  day: Date,
  priority: Priority,
) -> Bool {
  proved require are_for_distinct_birthdays(party)
  proved require every card in party { desk.schedule.is_free(card.birthday) }
  claim keeps_issued_places((old desk).schedule, desk.schedule)

  for has_extras in [true, false] {
    seconds = wording.speaking_seconds(wording.greeting(party, day, has_extras))
    edit opening = openings.first_where(each => seconds <= each.room) else continue
    opening.room -= seconds
    birthdays = party.map(card => card.birthday)
    if desk.schedule.breaks[opening.start].is_issued() {
      desk.schedule.book(opening.start, Greeting { birthdays, has_extras, priority })
    } else {
      for birthday in birthdays { desk.drafted[birthday] = opening.start }
    }

    return true
  }

  false
}
