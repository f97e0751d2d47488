// Tells the operator where the cards stand.
import unicode
import ./cards { Birthday, Card }
import ./desk { Desk }
import ./script
import ./start { Start }

// Returns a table of every card that the desk knows.
pub fn status(desk: Desk, now: Start) -> Text {
  var rows: List<List<Text>> = [["Card", "Child", "Birthday", "Status"]]
  for number in desk.inbox.birthdays.keys().sorted() { rows.push(status_row(desk, number, now)) }

  unicode.format_table(rows, [:right]) + summary(desk, now)
}

fn status_row(desk: Desk, number: Int, now: Start) -> List<Text> {
  birthday = desk.inbox.birthdays[number]
  if desk.inbox.withdrawn.has(birthday) { return ["{number}", "", "", "withdrawn"] }
  if desk.inbox.set_aside.has(number) { return ["{number}", "", "", "set aside"] }
  if desk.inbox.card_numbered(number) is none { return ["{number}", "", "", "no permission"] }

  card = desk.inbox.card_for(birthday) else panic("one of this birthday's cards has permission")
  state = if card.number == number {
    standing(desk, card, now)
  } else {
    "repeats card {card.number}"
  }

  ["{number}", card.first_name, "{card.date()}", state]
}

fn standing(desk: Desk, card: Card, now: Start) -> Text {
  match desk.schedule.stages.get(card.birthday) {
    some(:aired(start)) => "aired at {start}"
    some(:scripted(slot)) => {
      place = "#{slot.number} at {slot.start}"
      if slot.start <= now { return "awaiting the log for {place}" }
      is_on_page = script.lines(desk, slot.start).any(line => line.number == slot.number)
      if is_on_page { "scripted as {place}" } else { "cut from {place}, and held until its log" }
    }
    some(:dropped) | none => {
      if desk.draft_place(card.birthday, now) is some(start) { return "planned for {start}" }
      if card.is_too_late(now.date) { return "missed out" }
      if desk.missed_last_year(card.birthday) { "waiting, with priority" } else { "waiting" }
    }
  }
}

// Returns a line for each dropped card, which says what has become of it.
pub fn dropped_cards(desk: Desk, dropped: [Birthday], now: Start) -> List<Text> {
  dropped
    .filter_map(birthday => desk.inbox.card_for(birthday))
    .map(card => "Card {card.number} was dropped. Now: {standing(desk, card, now)}.")
}

// Says how many cards are planned or waiting, and which breaks are holding greetings for want of a
// log.
pub fn summary(desk: Desk, now: Start) -> Text {
  var text = ""
  for start in desk.schedule.breaks.keys().sorted() {
    if start <= now and desk.schedule.breaks[start].needs_log() {
      text.add("The break at {start} needs its log.\n")
    }
  }

  places = desk.drafted.filter_map((birthday, _) => desk.draft_place(birthday, now))
  if places.min() is some(earliest) {
    planned = places.size.with_noun("card is", "cards are")
    text.add("{planned} planned but not issued, from {earliest}.\n")
  }

  "{text}{desk.waiting(now).size.with_noun("card is", "cards are")} waiting for a place."
}
