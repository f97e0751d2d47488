// Works out a break's script. It's never stored, so a shorter break, a lost permission or a
// corrected log changes it at once. A greeting's extras are its town and its messages.
import zone
import unicode/wrapping
import ./cards { Card, are_for_distinct_birthdays }
import ./desk { Desk }
import ./schedule { Break, Greeting, Priority, Slot, are_distinct }
import ./start { Start }
import ./wording

const page_columns = 72.0

pub data Line { number: Int, cards: List<Card>, text: Text, seconds: Int }

// Returns the greetings to read in a break. Those with priority come first, so they're the last
// to be cut or made optional.
pub fn lines(desk: Desk, start: Start) -> List<Line> {
  require desk.schedule.breaks.has(start)
  claim result.sum(line => line.seconds) <= desk.schedule.breaks[start].seconds
  claim every line in result { line.seconds == wording.speaking_seconds(line.text) }
  claim every line in result { may_be_read(desk, start, line) }
  claim every line in result { is_as_booked(desk.schedule.breaks[start], start, line) }
  claim every i in 0..result.size {
    every j in 0..i { result[j].number != result[i].number }
  }

  // Nothing is read before a greeting that was booked with a higher priority.
  claim is_by_priority(desk.schedule.breaks[start], result)

  // No child is cut while there'd be room for them if all the extras were left out.
  claim every at, greeting in desk.schedule.breaks[start].greetings {
    if usable_cards(desk, Slot { start, number: at + 1 }, greeting) returns cards
        and 0 < cards.size == greeting.birthdays.size {
      result.any(line => line.number == at + 1)
        or result.sum(line => plain_seconds(line.cards, start)) + plain_seconds(cards, start)
          > desk.schedule.breaks[start].seconds
    }
  }

  // Booked extras are only left out if they wouldn't fit.
  claim every at in 0..result.size {
    has_extras_if_room(desk.schedule.breaks[start], start, result, at)
  }

  // Every child gets their time before any extras do, since a card can be changed at any point.
  with_extras(desk.schedule.breaks[start], start, plain_lines(desk, start))
}

// Returns the greetings that fit the break without their extras.
fn plain_lines(desk: Desk, start: Start) -> List<Line> {
  require desk.schedule.breaks.has(start)
  claim result.sum(line => line.seconds) <= desk.schedule.breaks[start].seconds
  claim every line in result { line.seconds == wording.speaking_seconds(line.text) }
  claim every line in result { line.seconds == plain_seconds(line.cards, start) }
  claim every line in result { may_be_read(desk, start, line) }
  claim every line in result { is_as_booked(desk.schedule.breaks[start], start, line) }
  claim every i in 0..result.size {
    every j in 0..i { result[j].number != result[i].number }
  }

  claim is_by_priority(desk.schedule.breaks[start], result)
  claim result.sum(line => line.seconds) == result.sum(line => plain_seconds(line.cards, start))
  claim every at in 0..desk.schedule.breaks[start].greetings.size {
    has_had_turn(
      desk,
      start,
      at,
      result,
      desk.schedule.breaks[start].seconds - result.sum(line => line.seconds),
    )
  }

  booked = desk.schedule.breaks[start]
  var script = List<Line>(), room: Int = booked.seconds
  for rank in 0..Priority.all.size {
    invariant room == booked.seconds - script.sum(line => line.seconds)
    invariant every done in 0..booked.greetings.size {
      if is_before(booked, done + 1, rank, 0) { has_had_turn(desk, start, done, script, room) }
    }

    for at, greeting in booked.greetings {
      invariant every line in script { is_before(booked, line.number, rank, at) }
      invariant room == booked.seconds - script.sum(line => line.seconds)
      invariant every done in 0..booked.greetings.size {
        if is_before(booked, done + 1, rank, at) { has_had_turn(desk, start, done, script, room) }
      }

      if Int(greeting.priority) != rank { continue }
      line = plain_line(desk, Slot { start, number: at + 1 }, greeting) else continue
      if line.seconds > room { continue }
      room -= line.seconds
      script.push(line)
    }
  }

  script
}

// The greeting at this position is in the script, can't be read, or needs more than the room left.
spec fn has_had_turn(desk: Desk, start: Start, at: Int, script: [Line], room: Int) -> Bool {
  greeting = desk.schedule.breaks.get(start)?.greetings.get(at) else return true
  if usable_cards(desk, Slot { start, number: at + 1 }, greeting) returns cards
      and 0 < cards.size == greeting.birthdays.size {
    script.any(line => line.number == at + 1) or plain_seconds(cards, start) > room
  }
}

// Adds each greeting's extras in turn, if the break still has room for them.
fn with_extras(booked: Break, start: Start, plain: [Line]) -> List<Line> {
  claim result.size == plain.size
  claim every at, line in result {
    line == plain[at]
      or (line.number == plain[at].number
        and line.cards == plain[at].cards
        and line.seconds == wording.speaking_seconds(line.text)
        and line.text
          == wording.greeting(line.cards, start.date, booked.greetings[line.number - 1].has_extras))
  }

  claim if plain.sum(line => line.seconds) <= booked.seconds {
    result.sum(line => line.seconds) <= booked.seconds
  }

  claim result.sum(line => plain_seconds(line.cards, start))
    == plain.sum(line => plain_seconds(line.cards, start))

  // A line is as it was booked, unless that would overrun the break when its turn comes.
  claim every at, line in result {
    whole = wording.greeting(line.cards, start.date, booked.greetings[line.number - 1].has_extras)
    others = result[..at].sum(each => each.seconds) + plain[at + 1..].sum(each => each.seconds)
    line.text == whole or others + wording.speaking_seconds(whole) > booked.seconds
  }

  var script = List<Line>(), room = booked.seconds - seconds_of(plain)
  for at, line in plain {
    invariant script.size == at
    invariant room >= 0 or plain.sum(each => each.seconds) > booked.seconds
    invariant room
      == booked.seconds - script.sum(each => each.seconds) - plain[at..].sum(each => each.seconds)

    text = wording.greeting(line.cards, start.date, booked.greetings[line.number - 1].has_extras)
    seconds = wording.speaking_seconds(text)
    if seconds - line.seconds <= room {
      room -= seconds - line.seconds
      script.push(Line { ..line, text, seconds })
    } else {
      script.push(line)
    }
  }

  script
}

// The line at this position is worded as it was booked, or else the break couldn't hold that after
// the lines before it, even if those after it had no extras.
spec fn has_extras_if_room(booked: Break, start: Start, script: [Line], at: Int) -> Bool {
  line = script.get(at) else return false
  greeting = booked.greetings.get(line.number - 1) else return false
  if line.cards.is_empty() { return false }
  whole = wording.greeting(line.cards, start.date, greeting.has_extras)
  line.text == whole
    or script[..at].sum(earlier => earlier.seconds)
        + wording.speaking_seconds(whole)
        + script[at + 1..].sum(later => plain_seconds(later.cards, start))
      > booked.seconds
}

// How long these children's greeting takes without its extras.
spec fn plain_seconds(cards: [Card], start: Start) -> Int {
  if cards.is_empty() { return 0 }
  wording.speaking_seconds(wording.greeting(cards, start.date, has_extras: false))
}

spec fn is_by_priority(booked: Break, script: [Line]) -> Bool {
  every i in 0..script.size {
    every j in 0..i { rank_of(booked, script[j]) <= rank_of(booked, script[i]) }
  }
}

spec fn rank_of(booked: Break, line: Line) -> Int {
  if booked.greetings.get(line.number - 1) is some(greeting) { Int(greeting.priority) } else { 0 }
}

// Whether the greeting with this number is read before the one with this rank and position.
spec fn is_before(booked: Break, number: Int, rank: Int, at: Int) -> Bool {
  if not 1 <= number <= booked.greetings.size { return false }
  own_rank = Int(booked.greetings[number - 1].priority)
  own_rank < rank or (own_rank == rank and number <= at)
}

// The line has just the children that its number stands for in the log, and words for just them.
spec fn is_as_booked(booked: Break, start: Start, line: Line) -> Bool {
  booked.greetings.get(line.number - 1) is some(greeting)
    and line.cards.map(card => card.birthday) == greeting.birthdays
    and not line.cards.is_empty()
    and (line.text == wording.greeting(line.cards, start.date, greeting.has_extras)
      or line.text == wording.greeting(line.cards, start.date, has_extras: false))
}

spec fn may_be_read(desk: Desk, start: Start, line: Line) -> Bool {
  every card in line.cards {
    desk.inbox.allows(card)
      and card.is_near(start.date)
      and not desk.schedule.has_aired(card.birthday)
      and desk.schedule.slot_of(card.birthday) == Slot { start, number: line.number }
  }
}

// A greeting is read whole or not at all, so that its number in the log says just who was greeted.
fn plain_line(desk: Desk, slot: Slot, greeting: Greeting) -> Line? {
  claim if result is some(line) {
    line.number == slot.number
      and not line.cards.is_empty()
      and line.cards.map(card => card.birthday) == greeting.birthdays
      and may_be_read(desk, slot.start, line)
      and line.text == wording.greeting(line.cards, slot.start.date, has_extras: false)
      and line.seconds == wording.speaking_seconds(line.text)
      and line.seconds == plain_seconds(line.cards, slot.start)
  }

  cards = usable_cards(desk, slot, greeting)
  if cards.is_empty() or cards.size != greeting.birthdays.size { return none }
  text = wording.greeting(cards, slot.start.date, has_extras: false)
  Line { number: slot.number, cards, text, seconds: wording.speaking_seconds(text) }
}

// Returns the cards of those in a greeting who may still be greeted in its slot.
pub fn usable_cards(desk: Desk, slot: Slot, greeting: Greeting) -> List<Card> {
  claim if are_distinct(greeting.birthdays) { are_for_distinct_birthdays(result) }

  in_slot = greeting.birthdays.filter(birthday => desk.schedule.slot_of(birthday) == slot)
  desk.inbox.cards_for(in_slot).filter(card => card.is_near(slot.start.date))
}

pub proof fn no_birthday_is_in_two_greetings(desk: Desk, first: Start, second: Start) {
  require desk.schedule.breaks.has(first), desk.schedule.breaks.has(second)
  claim every one in lines(desk, first) {
    every other in lines(desk, second) {
      if any a in one.cards {
        any b in other.cards { a.birthday == b.birthday }
      } {
        first == second and one.number == other.number
      }
    }
  }
}

pub proof fn no_birthday_is_twice_in_one_greeting(desk: Desk, start: Start) {
  require desk.schedule.breaks.has(start)
  claim every line in lines(desk, start) { are_for_distinct_birthdays(line.cards) }
}

// Returns the page for the announcer.
pub fn page(desk: Desk, start: Start) -> Text {
  require desk.schedule.breaks.has(start)

  // It has the heading, then each line once and in order, and nothing else.
  claim result
    == heading(start, desk.schedule.breaks[start].seconds, lines(desk, start))
      + blocks(lines(desk, start)).join("")

  script = lines(desk, start)
  heading(start, desk.schedule.breaks[start].seconds, script) + blocks(script).join("")
}

fn heading(start: Start, length: Int, script: [Line]) -> Text {
  day = zone.format("%A %-d %B %Y", start.date.start_of_day())
  var text = "BIRTHDAY GREETINGS\n{day}, {start.clock_text()}\n"
  text.add("Break {timecode(length)}, script {timecode(seconds_of(script))}\n")
  if script.is_empty() { text.add("\nNo greetings for this break.\n") }
  text
}

fn blocks(script: [Line]) -> List<Text> {
  claim result.size == script.size

  // Each greeting starts as those before it end, and just the last is optional.
  claim every at, line in script {
    result[at] == block(line, seconds_of(script[..at]), at == script.size - 1)
  }

  var printed = List<Text>(), elapsed = 0
  for at, line in script {
    invariant elapsed == script[..at].sum(earlier => earlier.seconds) and printed.size == at

    printed.push(block(line, elapsed, is_optional: at == script.size - 1))
    elapsed += line.seconds
  }

  printed
}

fn block(line: Line, from: Int, is_optional: Bool) -> Text {
  claim result.starts_with("\n#{line.number}  ") and result.ends_with(wrapped(line.text))

  mark = if is_optional { "  OPTIONAL: leave out if time is short" } else { "" }
  "\n#{line.number}  {timecode(from)}-{timecode(from + line.seconds)}{mark}\n{wrapped(line.text)}"
}

fn wrapped(text: Str) -> Text {
  wrapping
    .at_spaces(text, page_columns, word => F64(word.char_count()))
    .map(row => "{row}\n")
    .join("")
}

pub fn seconds_of(script: [Line]) -> Int { script.sum(line => line.seconds) }

fn timecode(seconds: Int) -> Text { "{seconds / 60}:{(seconds % 60).zero_pad(2)}" }
