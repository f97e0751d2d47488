// Takes a file of cards into the inbox.
import time { Date }
import ./cards { Alias, Birthday, Card }
import ./inbox { Inbox }
import ./lookalikes { Lookalikes }
import ./namesakes { Namesakes }
import ./sheet
import ./notices { Notice, Reason, left_out, towns_after_messages }
import ./surnames { Surnames }
import ./withdrawals { Withdrawals }
import ./corrections { screen_earlier_version }
import ./entries { Entry, read_entries }

// What one line did. If it stops its card, the run looks for another that its child still has.
data Outcome { notices: List<Notice>, stops_card: Bool = false }

// What all the lines did. `stopped` has the number on each line that stopped its card.
data Taken { notices: List<Notice>, stopped: List<Int>, namesakes: Namesakes }

pub fn take_in(edit inbox: Inbox, text: Str, today: Date) -> List<Notice> {
  claim if fails { identical(inbox, old inbox) }
  claim if read_entries(text) returns entries {
    succeeds
      and needs_latest_yes(old inbox, entries, inbox)
      and honors_withdrawals(old inbox, entries, today, inbox)
      and hides_own_surnames(old inbox, entries, inbox)
      and learns_surnames((old inbox).surnames, entries, inbox.surnames)
  }

  // No card gives away a surname that this file or an earlier one has for its family.
  claim if succeeds { inbox.hides_family_surnames() }

  // No line without a yes leaves its child in use without saying so.
  claim if succeeds and read_entries(text) returns entries {
    every entry in entries {
      if entry.permission != :yes and inbox.used_instead_of(entry.number, today) is some(other) {
        result.has(Notice(entry.number, :still_used(other.number)))
      }
    }
  }

  // Nor does it leave the child that it names in use without saying so, whatever its number.
  claim if succeeds and read_entries(text) returns entries {
    every entry in entries {
      if entry.permission != :yes
          and entry.form.birthday(today) returns named
          and inbox.card_for(named) is some(other) {
        result.has(Notice(entry.number, :still_named(other.number)))
          or result.has(Notice(entry.number, :still_used(other.number)))
      }
    }
  }

  entries = read_entries(text)
  Taken { notices, stopped, namesakes } = take_cards(edit inbox, entries, today)
  learn_surnames(edit inbox, entries)

  // This comes last and covers every card, since siblings' cards can come in any order.
  caught = inbox.screen()
  screenings =
    caught.filter(card => not card.is_too_late(today)).flat_map(card => screened(inbox, card))
  by_number = children_still_used(inbox, stopped + caught.map(card => card.number), today)
  by_name = children_still_named(inbox, namesakes, entries, Set.of(by_number), today)
  towns_after_messages(notices + screenings) + by_number + by_name
}

// Returns a notice for each of these cards that's out of use while its child has another.
fn children_still_used(inbox: Inbox, numbers: [Int], today: Date) -> List<Notice> {
  claim every number in numbers {
    if inbox.used_instead_of(number, today) is some(other) {
      result.has(Notice(number, :still_used(other.number)))
    }
  }

  Set.of(numbers).filter_map(number => {
    other = try inbox.used_instead_of(number, today)
    Notice(number, :still_used(other.number))
  })
}

// Returns a notice for each line without a yes whose child has a card in use, unless that has been
// `told` already.
fn children_still_named(
  inbox: Inbox,
  namesakes: Namesakes,
  entries: [Entry],
  told: Set<Notice>,
  today: Date,
) -> List<Notice> {
  claim every entry in entries {
    if entry.permission != :yes
        and entry.form.birthday(today) returns named
        and inbox.card_for(named) is some(other) {
      result.has(Notice(entry.number, :still_named(other.number)))
        or told.has(Notice(entry.number, :still_used(other.number)))
    }
  }

  var notices = Set<Notice>()
  for at, entry in entries {
    invariant every done in entries[..at] {
      if done.permission != :yes
          and done.form.birthday(today) returns named
          and inbox.card_for(named) is some(other) {
        notices.has(Notice(done.number, :still_named(other.number)))
          or told.has(Notice(done.number, :still_used(other.number)))
      }
    }

    if entry.permission == :yes { continue }
    alias = entry.form.alias(today) else continue
    other = namesakes.card_in_use(inbox, alias) else continue
    if not told.has(Notice(entry.number, :still_used(other.number))) {
      _ = notices.add(Notice(entry.number, :still_named(other.number)))
    }
  }

  notices.keys()
}

// A card is usable only if its last line says yes, or if it has no line and was usable before.
spec fn needs_latest_yes(before: Inbox, entries: [Entry], after: Inbox) -> Bool {
  every card: Card {
    if after.allows(card) {
      match entries.last_where(entry => entry.number == card.number) {
        some(latest) => latest.permission == :yes
        none => before.allows_version_of(card)
      }
    }
  }
}

// No line undoes a withdrawal, whether that came in this file or in an earlier one.
spec fn honors_withdrawals(before: Inbox, entries: [Entry], today: Date, after: Inbox) -> Bool {
  (every birthday in before.withdrawn { after.withdrawn.has(birthday) })
    and every entry in entries {
      if entry.permission == :withdrawn and entry.form.birthday(today) returns named {
        after.withdrawn.has(named)
      }
    }
}

// A card that's new or changed comes from a line of this file, and doesn't reveal that line's
// surname or a phone number.
spec fn hides_own_surnames(before: Inbox, entries: [Entry], after: Inbox) -> Bool {
  every card: Card {
    if after.allows(card) and not before.allows_version_of(card) {
      any entry in entries { is_safe_card_of(entry, card) }
    }
  }
}

spec fn is_safe_card_of(entry: Entry, card: Card) -> Bool {
  card.number == entry.number
    and card.family == entry.form.family_code()
    and card.is_checked == entry.form.is_checked
    and not card.reveals(entry.form.surname)
    and card.has_few_digits()
}

spec fn learns_surnames(before: Surnames, entries: [Entry], after: Surnames) -> Bool {
  (every surname: Text, family: Text? {
    if before.knows(surname, family) { after.knows(surname, family) }
  })
    and every entry in entries {
      entry.form.family_code() is none
        or after.knows(entry.form.given_surname(), entry.form.family_code())
    }
}

// A surname has to stay off the air even if the card that it came on isn't used.
fn learn_surnames(edit inbox: Inbox, entries: [Entry]) {
  claim learns_surnames((old inbox).surnames, entries, inbox.surnames)
  claim identical(inbox.permitted, (old inbox).permitted)
  claim identical(inbox.withdrawn, (old inbox).withdrawn)

  for entry in entries {
    inbox.learn_surname(entry.form.given_surname(), entry.form.family_code())
  }
}

fn take_cards(edit inbox: Inbox, entries: [Entry], today: Date) -> Taken {
  claim comes_from(old inbox, entries, inbox)
  claim honors_withdrawals(old inbox, entries, today, inbox)
  claim identical(inbox.surnames, (old inbox).surnames)
  claim notes_stops(entries, result.stopped)

  var namesakes = Namesakes.of(inbox)
  var withdrawals = Withdrawals.spread_saved(edit inbox, namesakes)
  var notices = List<Notice>(), stopped = List<Int>(), lookalikes = Lookalikes.of(inbox)
  for at, entry in entries {
    invariant comes_from(old inbox, entries[..at], inbox)
    invariant honors_withdrawals(old inbox, entries[..at], today, inbox)
    invariant notes_stops(entries[..at], stopped)

    outcome = take_card(edit inbox, edit namesakes, edit withdrawals, edit lookalikes, entry, today)
    if outcome.stops_card { stopped.push(entry.number) }
    notices.append(outcome.notices)
  }

  Taken { notices, stopped, namesakes }
}

spec fn notes_stops(entries: [Entry], stopped: [Int]) -> Bool {
  every entry in entries { entry.permission == :yes or stopped.has(entry.number) }
}

// Each usable card was usable before or comes from a line, and its last line, if any, says yes.
spec fn comes_from(before: Inbox, entries: [Entry], after: Inbox) -> Bool {
  every card: Card {
    if after.allows(card) {
      match entries.last_where(entry => entry.number == card.number) {
        some(latest) => latest.permission == :yes
          and (before.allows_version_of(card)
            or any entry in entries { is_safe_card_of(entry, card) })
        none => before.allows(card)
      }
    }
  }
}

fn take_card(
  edit inbox: Inbox,
  edit namesakes: Namesakes,
  edit withdrawals: Withdrawals,
  edit lookalikes: Lookalikes,
  entry: Entry,
  today: Date,
) -> Outcome {
  // Only a yes makes a card usable. Anything else stops this card, however flawed its line is.
  claim every card: Card {
    if inbox.allows(card) {
      if card.number == entry.number { entry.permission == :yes } else { (old inbox).allows(card) }
    }
  }

  claim every card: Card {
    if inbox.allows(card) {
      (old inbox).allows_version_of(card) or is_safe_card_of(entry, card)
    }
  }

  claim identical(inbox.surnames, (old inbox).surnames)
  claim honors_withdrawals(old inbox, [entry], today, inbox)
  claim entry.permission == :yes or result.stops_card

  Entry { number, permission, form } = entry
  if permission != :yes {
    doubts = number_query(inbox, namesakes, withdrawals, entry, today)
    if permission == :withdrawn {
      notice = withdrawals.take_line(edit inbox, edit namesakes, entry, today)
      return Outcome { notices: [notice] + doubts, stops_card: true }
    }

    inbox.remove(number)
    if form.alias(today) is some(alias) {
      withdrawals.keep_alias_and_spread(edit inbox, edit namesakes, alias)
    }

    notice =
      Notice(number, if permission == :no { :no_permission } else { :permission_not_understood })
    return Outcome { notices: [notice] + doubts, stops_card: true }
  }

  card = form.to_card(number, today) catch flaw {
    if form.alias(today) is some(alias) {
      withdrawals.keep_alias_and_spread(edit inbox, edit namesakes, alias)
    }

    return take_refused(edit inbox, entry, :flawed(flaw))
  }

  if obstacle_to(inbox, namesakes, withdrawals, card) is some(obstacle) {
    return turn_away(edit inbox, edit namesakes, edit withdrawals, entry, card, obstacle)
  }

  is_new = inbox.is_new(number)
  receipt = inbox.add(card)
  if inbox.card_numbered(number) is some(filed) {
    namesakes.note(filed)
    lookalikes.note(filed)
  }

  notices: List<Notice> = match receipt {
    :added if is_new and lookalikes.find(inbox, number) is some(other) => {
      [Notice(number, :looks_like(other))] + remarks(card, today)
    }
    :added | :corrected => remarks(card, today)
    :repeats(other) => [Notice(number, :repeats(other))] + remarks(card, today)
    :unchanged => []
  }

  Outcome { notices }
}

// Asks about a line without a yes, if a yes on it would be refused for its number.
fn number_query(
  inbox: Inbox,
  namesakes: Namesakes,
  withdrawals: Withdrawals,
  entry: Entry,
  today: Date,
) -> List<Notice> {
  card = entry.form.to_card(entry.number, today) catch _ { return [] }
  if obstacle_to(inbox, namesakes, withdrawals, card) is not some(:number_taken) { return [] }
  [Notice(entry.number, :wrong_number)]
}

// What stops a card with a yes from being filed.
type Obstacle = withdrawn(Alias) | namesake(Card) | number_taken

fn obstacle_to(
  inbox: Inbox,
  namesakes: Namesakes,
  withdrawals: Withdrawals,
  card: Card,
) -> Obstacle? {
  claim if result is none { inbox.can_file(card) }

  // A line from an old file stays with the year that its number was filed under.
  numbered = inbox.birthdays.get(card.number) else card.birthday
  alias = Card { ..card, birthday: Birthday { ..card.birthday, year: numbered.year } }.alias()
  if not withdrawals.covers(inbox, alias) {
    if namesakes.find(inbox, alias, apart_from: card.number) is some(other) {
      return :namesake(other)
    }

    return if inbox.is_taken(card) { :number_taken } else { none }
  }

  // The number may be this child's under another surname.
  is_own_number = not inbox.is_taken(card)
    or (card.family is not none and inbox.has_alias(Alias { ..alias, birthday: numbered }))
  if is_own_number { :withdrawn(alias) } else { :number_taken }
}

// Answers a yes whose card can't be filed.
fn turn_away(
  edit inbox: Inbox,
  edit namesakes: Namesakes,
  edit withdrawals: Withdrawals,
  entry: Entry,
  card: Card,
  obstacle: Obstacle,
) -> Outcome {
  claim every other: Card {
    if inbox.allows(other) {
      (old inbox).allows(other)
        or (other.number == entry.number and (old inbox).allows_version_of(other))
    }
  }

  match obstacle {
    :withdrawn(alias) => {
      withdrawals.spread_to_later_card(edit inbox, edit namesakes, card.number, alias)
      Outcome { notices: [Notice(card.number, :withdrawn)] }
    }
    :namesake(other) => {
      // The number goes with the other card's birthday, even if that card is given a new family.
      inbox.hold_number(card.number, other.birthday)
      withdrawals.keep_alias_and_spread(edit inbox, edit namesakes, other.alias())
      withdrawals.keep_alias_and_spread(edit inbox, edit namesakes, card.alias())
      take_refused(edit inbox, entry, :namesake(other.number))
    }
    :number_taken => {
      withdrawals.keep_alias_and_spread(edit inbox, edit namesakes, card.alias())
      take_refused(edit inbox, entry, :number_taken)
    }
  }
}

// Says what won't be read of a card that has just been filed.
fn remarks(card: Card, today: Date) -> List<Notice> {
  if card.is_too_late(today) {
    [Notice(card.number, :too_late(card.date()))]
  } else {
    left_out(card.number, card.is_message_withheld, card.is_town_withheld)
  }
}

// Takes a yes whose card is set aside. Its line may have been a correction to one that's filed.
fn take_refused(edit inbox: Inbox, entry: Entry, reason: Reason) -> Outcome {
  claim every card: Card {
    if inbox.allows(card) {
      (old inbox).allows(card)
        or (card.number == entry.number and (old inbox).allows_version_of(card))
    }
  }

  refusal = Notice(entry.number, :set_aside(reason))
  match screen_earlier_version(edit inbox, entry) {
    none => Outcome { notices: [refusal] }
    some(:whole_card) => Outcome { notices: [refusal], stops_card: true }
    some(:extras(message, town)) => {
      Outcome { notices: [refusal] + left_out(entry.number, message, town) }
    }
  }
}

// Says what the screen did to a card, which is given as it was before.
fn screened(inbox: Inbox, card: Card) -> List<Notice> {
  kept =
    inbox.card_numbered(card.number) else return [Notice(card.number, :set_aside(:family_surname))]

  left_out(card.number, kept.message != card.message, kept.town != card.town)
}
