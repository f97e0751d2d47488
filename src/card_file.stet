// Takes a file of cards into the inbox.
import time { Date }
import ./cards { Alias, Card, Form }
import ./inbox { Inbox }
import ./lookalikes { Lookalikes }
import ./names
import ./namesakes { Namesakes, Obstacle }
import ./sheet
import ./surnames { Surnames }
import ./entries { Entry, Permission, read_entries }

pub data Notice {
  card: Int,
  text: Text,
  needs_fixing: Bool = false,  // The line has to be checked, and perhaps typed in again.
  stops_card: Bool = false,
}

const message_left_out = "has a message that may reveal a surname, so the message is left out"
const number_taken = "its number belongs to another child's card"
const town_left_out = "has a town that can't be used, so the town is left out"

pub fn take_in(edit inbox: Inbox, text: Str, today: Date) -> List<Notice> {
  claim if fails { identical(inbox, old inbox) }
  claim if read_entries(text) returns entries {
    succeeds
      and needs_latest_yes(old inbox, entries, inbox)
      and honors_withdrawals(old inbox, entries, today, inbox)
      and hides_own_surnames(old inbox, entries, inbox)
      and learns_surnames((old inbox).surnames, entries, inbox.surnames)
  }

  // No card gives away a surname that this file or an earlier one has for its family.
  claim if succeeds { inbox.hides_family_surnames() }

  // No line without a yes leaves its child in use without saying so.
  claim if succeeds and read_entries(text) returns entries {
    every entry in entries {
      if entry.permission != :yes and inbox.used_instead_of(entry.number, today) is some(other) {
        result.has(still_used(entry.number, other))
      }
    }
  }

  // Nor does it leave the child that it names in use without saying so, whatever its number.
  claim if succeeds and read_entries(text) returns entries {
    every entry in entries {
      if entry.permission != :yes
          and entry.form.birthday(today) returns named
          and inbox.card_for(named) is some(other) {
        result.has(still_named(entry.number, other)) or result.has(still_used(entry.number, other))
      }
    }
  }

  entries = read_entries(text)
  (notices, namesakes) = take_cards(edit inbox, entries, today)
  learn_surnames(edit inbox, entries)

  // This comes last and covers every card, since siblings' cards can come in any order.
  caught = inbox.screen()
  stopped = notices.filter(notice => notice.stops_card).map(notice => notice.card)
  screenings =
    caught.filter(card => not card.is_too_late(today)).flat_map(card => screened(inbox, card))
  by_number = children_still_used(inbox, stopped + caught.map(card => card.number), today)
  by_name = children_still_named(inbox, namesakes, entries, Set.of(by_number), today)
  towns_after_messages(notices + screenings) + by_number + by_name
}

// A card's town is reported after its message, even if that's only caught later in the run.
fn towns_after_messages(take notices: List<Notice>) -> List<Notice> {
  var to_come = Set.of(notices.filter(each => each.text == message_left_out).map(each => each.card))
  var ordered = List<Notice>(), waiting = Map<Int, Notice>()
  for notice in take notices {
    number = notice.card
    if notice.text == town_left_out and to_come.has(number) {
      waiting[number] = notice
    } else if notice.text == message_left_out and to_come.swap_remove(number) {
      ordered.push(notice)
      if waiting.swap_remove(number) is some(for_town) { ordered.push(for_town) }
    } else {
      ordered.push(notice)
    }
  }

  ordered
}

// Returns a notice for each of these cards that's out of use while its child has another.
fn children_still_used(inbox: Inbox, numbers: [Int], today: Date) -> List<Notice> {
  claim every number in numbers {
    if inbox.used_instead_of(number, today) is some(other) { result.has(still_used(number, other)) }
  }

  Set.of(numbers).filter_map(number => still_used(number, try inbox.used_instead_of(number, today)))
}

// Returns a notice for each line without a yes whose child has a card in use, unless that has been
// `told` already.
fn children_still_named(
  inbox: Inbox,
  namesakes: Namesakes,
  entries: [Entry],
  told: Set<Notice>,
  today: Date,
) -> List<Notice> {
  claim every entry in entries {
    if entry.permission != :yes
        and entry.form.birthday(today) returns named
        and inbox.card_for(named) is some(other) {
      result.has(still_named(entry.number, other)) or told.has(still_used(entry.number, other))
    }
  }

  var notices = Set<Notice>()
  for at, entry in entries {
    invariant every done in entries[..at] {
      if done.permission != :yes
          and done.form.birthday(today) returns named
          and inbox.card_for(named) is some(other) {
        notices.has(still_named(done.number, other)) or told.has(still_used(done.number, other))
      }
    }

    if entry.permission == :yes { continue }
    alias = entry.form.alias(today) else continue
    other = namesakes.card_in_use(inbox, alias) else continue
    if not told.has(still_used(entry.number, other)) {
      _ = notices.add(still_named(entry.number, other))
    }
  }

  notices.keys()
}

// A card is usable only if its last line says yes, or if it has no line and was usable before.
spec fn needs_latest_yes(before: Inbox, entries: [Entry], after: Inbox) -> Bool {
  every card: Card {
    if after.allows(card) {
      match entries.last_where(entry => entry.number == card.number) {
        some(latest) => latest.permission == :yes
        none => before.allows_version_of(card)
      }
    }
  }
}

// No line undoes a withdrawal, whether that came in this file or in an earlier one.
spec fn honors_withdrawals(before: Inbox, entries: [Entry], today: Date, after: Inbox) -> Bool {
  (every birthday in before.withdrawn { after.withdrawn.has(birthday) })
    and every entry in entries {
      if entry.permission == :withdrawn and entry.form.birthday(today) returns named {
        after.withdrawn.has(named)
      }
    }
}

// A card that's new or changed comes from a line of this file, and doesn't reveal that line's
// surname or a phone number.
spec fn hides_own_surnames(before: Inbox, entries: [Entry], after: Inbox) -> Bool {
  every card: Card {
    if after.allows(card) and not before.allows_version_of(card) {
      any entry in entries { is_safe_card_of(entry, card) }
    }
  }
}

spec fn is_safe_card_of(entry: Entry, card: Card) -> Bool {
  card.number == entry.number
    and card.family == entry.form.family_code()
    and card.is_checked == entry.form.is_checked
    and not card.reveals(entry.form.surname)
    and card.has_few_digits()
}

spec fn learns_surnames(before: Surnames, entries: [Entry], after: Surnames) -> Bool {
  (every surname: Text, family: Text? {
    if before.knows(surname, family) { after.knows(surname, family) }
  })
    and every entry in entries {
      entry.form.family_code() is none
        or after.knows(entry.form.given_surname(), entry.form.family_code())
    }
}

// A surname has to stay off the air even if the card that it came on isn't used.
fn learn_surnames(edit inbox: Inbox, entries: [Entry]) {
  claim learns_surnames((old inbox).surnames, entries, inbox.surnames)
  claim identical(inbox.permitted, (old inbox).permitted)
  claim identical(inbox.withdrawn, (old inbox).withdrawn)

  for entry in entries {
    inbox.learn_surname(entry.form.given_surname(), entry.form.family_code())
  }
}

fn take_cards(edit inbox: Inbox, entries: [Entry], today: Date) -> (List<Notice>, Namesakes) {
  claim comes_from(old inbox, entries, inbox)
  claim honors_withdrawals(old inbox, entries, today, inbox)
  claim identical(inbox.surnames, (old inbox).surnames)
  claim notes_stops(entries, result.0)

  var namesakes = Namesakes.of(edit inbox)
  var notices = List<Notice>(), lookalikes = Lookalikes.of(inbox)
  for at, entry in entries {
    invariant comes_from(old inbox, entries[..at], inbox)
    invariant honors_withdrawals(old inbox, entries[..at], today, inbox)
    invariant notes_stops(entries[..at], notices)

    notices.append(take_card(edit inbox, edit namesakes, edit lookalikes, entry, today))
  }

  (notices, namesakes)
}

spec fn notes_stops(entries: [Entry], notices: [Notice]) -> Bool {
  every entry in entries {
    entry.permission == :yes
      or any notice in notices { notice.stops_card and notice.card == entry.number }
  }
}

// Each usable card was usable before or comes from a line, and its last line, if any, says yes.
spec fn comes_from(before: Inbox, entries: [Entry], after: Inbox) -> Bool {
  every card: Card {
    if after.allows(card) {
      match entries.last_where(entry => entry.number == card.number) {
        some(latest) => latest.permission == :yes
          and (before.allows_version_of(card)
            or any entry in entries { is_safe_card_of(entry, card) })
        none => before.allows(card)
      }
    }
  }
}

fn take_card(
  edit inbox: Inbox,
  edit namesakes: Namesakes,
  edit lookalikes: Lookalikes,
  entry: Entry,
  today: Date,
) -> List<Notice> {
  // Only a yes makes a card usable. Anything else stops this card, however flawed its line is.
  claim every card: Card {
    if inbox.allows(card) {
      if card.number == entry.number { entry.permission == :yes } else { (old inbox).allows(card) }
    }
  }

  claim every card: Card {
    if inbox.allows(card) {
      (old inbox).allows_version_of(card) or is_safe_card_of(entry, card)
    }
  }

  claim identical(inbox.surnames, (old inbox).surnames)
  claim honors_withdrawals(old inbox, [entry], today, inbox)
  claim notes_stops([entry], result)

  Entry { number, permission, form } = entry
  if permission != :yes {
    doubts = number_query(inbox, namesakes, entry, today)
    if permission == :withdrawn {
      return [stop(withdraw(edit inbox, edit namesakes, number, form, today))] + doubts
    }

    inbox.remove(number)
    if form.alias(today) is some(alias) { namesakes.keep(edit inbox, alias) }
    return [stop(not_permitted(number, permission))] + doubts
  }

  card = form.to_card(number, today) catch flaw {
    if form.alias(today) is some(alias) { namesakes.keep(edit inbox, alias) }
    return refuse(edit inbox, entry, flaw.message)
  }

  if namesakes.obstacle(inbox, card) is some(obstacle) {
    return turn_away(edit inbox, edit namesakes, entry, card, obstacle)
  }

  is_new = inbox.is_new(number)
  receipt = inbox.add(card)
  if inbox.card_numbered(number) is some(filed) {
    namesakes.note(filed)
    lookalikes.note(filed)
  }

  match receipt {
    :added if is_new => query(number, lookalikes.find(inbox, number)) + remarks(card, today)
    :added | :corrected => remarks(card, today)
    :repeats(other) => [repeat(number, other)] + remarks(card, today)
    :unchanged => []
    :withdrawn | :number_taken => panic("the card has no obstacle")
  }
}

// Asks about a line without a yes, if a yes on it would be refused for its number.
fn number_query(inbox: Inbox, namesakes: Namesakes, entry: Entry, today: Date) -> List<Notice> {
  card = entry.form.to_card(entry.number, today) catch _ { return [] }
  if namesakes.obstacle(inbox, card) is not some(:number_taken) { return [] }
  [Notice { card: entry.number, text: "has to be checked: {number_taken}", needs_fixing: true }]
}

// Answers a yes whose card can't be filed.
fn turn_away(
  edit inbox: Inbox,
  edit namesakes: Namesakes,
  entry: Entry,
  card: Card,
  obstacle: Obstacle,
) -> List<Notice> {
  claim every other: Card {
    if inbox.allows(other) {
      (old inbox).allows(other)
        or (other.number == entry.number and (old inbox).allows_version_of(other))
    }
  }

  match obstacle {
    :withdrawn(alias) => {
      _ = inbox.withdraw(card.number, alias.birthday)
      namesakes.keep(edit inbox, alias)
      [withdrawal(card.number)]
    }
    :namesake(other) => {
      // The number goes with the other card's birthday, even if that card is given a new family.
      inbox.hold_number(card.number, other.birthday)
      namesakes.keep(edit inbox, other.alias())
      namesakes.keep(edit inbox, card.alias())
      reason = "its family's card {other.number} has the same first name and birthday"
      refuse(edit inbox, entry, reason)
    }
    :number_taken => {
      namesakes.keep(edit inbox, card.alias())
      refuse(edit inbox, entry, number_taken)
    }
  }
}

// Says what won't be read of a card that has just been filed.
fn remarks(card: Card, today: Date) -> List<Notice> {
  if card.is_too_late(today) {
    [Notice { card: card.number, text: "came too late for the birthday on {card.date()}" }]
  } else {
    left_out(card.number, card.is_message_withheld, card.is_town_withheld)
  }
}

fn left_out(number: Int, loses_message: Bool, loses_town: Bool) -> List<Notice> {
  var notices = List<Notice>()
  if loses_message {
    notices.push(Notice { card: number, text: message_left_out })
  }

  if loses_town { notices.push(Notice { card: number, text: town_left_out }) }
  notices
}

// The card's earlier version stays in use, as far as it doesn't have this line's surname. One that
// was filed under a placeholder doesn't, since it was never screened for a real one.
fn refuse(edit inbox: Inbox, entry: Entry, reason: Str) -> List<Notice> {
  claim every card: Card {
    if inbox.allows(card) {
      (old inbox).allows(card)
        or (card.number == entry.number and (old inbox).allows_version_of(card))
    }
  }

  refusal = set_aside(entry.number, reason)
  earlier = inbox.card_numbered(entry.number) else return [refusal]

  // A correction has to be checked again, and its check doesn't cover what was sent before.
  is_checked = entry.form.is_checked and earlier.is_checked
  surname = entry.form.given_surname()
  if entry.form.has_placeholder_of(earlier)
      or names.name_or_town_has_surname(earlier.first_name, surname, is_checked) {
    inbox.put_aside(entry.number)
    return [stop(refusal)]
  }

  loses_message = names.message_has_surname(earlier.message, surname)
  loses_town = names.name_or_town_has_surname(earlier.town, surname, is_checked)
  if loses_message or loses_town {
    rest = if loses_town { earlier.without_town() } else { earlier }
    _ = inbox.add(if loses_message { rest.without_message() } else { rest })
  }

  [refusal] + left_out(entry.number, loses_message, loses_town)
}

fn withdraw(
  edit inbox: Inbox,
  edit namesakes: Namesakes,
  number: Int,
  form: Form,
  today: Date,
) -> Notice {
  claim inbox.only_adds_withdrawals(old inbox)
  claim if form.birthday(today) returns named { inbox.withdrawn.has(named) }

  // The number is enough if the card is known, so the rest of the line may be blank.
  named = form.alias(today)
  known = inbox.birthdays.get(number)
  earlier_withdrawals = inbox.withdrawn.size
  if not inbox.withdraw(number, named?.birthday) {
    return set_aside(
      number,
      "the withdrawal needs a known card number, or first_name, surname and born",
    )
  }

  is_first_time = inbox.withdrawn.size > earlier_withdrawals
  on_card = if known is some(birthday) { inbox.aliases_of(birthday).keys() } else { [] }
  for alias in withdrawn_aliases(named, on_card, form.family_code()) {
    namesakes.keep(edit inbox, alias)
  }

  if [known, named?.birthday].any(
    each => each is some(birthday) and namesakes.has_filed(inbox, birthday)
  ) {
    return withdrawal(number)
  }

  // The card may be still to come, so this is only counted as a flaw the first time that it's sent.
  Notice {
    card: number,
    text: "is withdrawn, but matches no card on file: check the name and date, or use its number",
    needs_fixing: is_first_time,
  }
}

// A withdrawal's line and the card that has its number can each supply the other's reference.
fn withdrawn_aliases(named: Alias?, on_card: [Alias], on_line: Text?) -> List<Alias> {
  var aliases = on_card.map(alias => Alias { ..alias, family: on_line else alias.family })
  if named is some(child) {
    aliases.append(aliases.map(alias => Alias { ..child, family: alias.family }))
    aliases.push(child)
  }

  aliases
}

// Says what the screen did to a card, which is given as it was before.
fn screened(inbox: Inbox, card: Card) -> List<Notice> {
  kept = inbox.card_numbered(card.number) else return [
    set_aside(card.number, "first_name includes a surname that was given for its family"),
  ]

  left_out(card.number, kept.message != card.message, kept.town != card.town)
}

fn stop(notice: Notice) -> Notice { Notice { ..notice, stops_card: true } }

fn still_used(number: Int, other: Card) -> Notice {
  Notice { card: number, text: "is stopped, but card {other.number} is still used for this child" }
}

fn still_named(number: Int, other: Card) -> Notice {
  outcome = "card {other.number} is still used for the child that it names"
  Notice { card: number, text: "has a line without permission, but {outcome}" }
}

fn not_permitted(number: Int, permission: Permission) -> Notice {
  if permission == :no {
    return Notice { card: number, text: "isn't used: no permission is recorded" }
  }

  text = "isn't used: permission has to be yes, no, withdrawn or blank"
  Notice { card: number, text, needs_fixing: true }
}

fn query(number: Int, lookalike: Int?) -> List<Notice> {
  other = lookalike else return []
  [Notice { card: number, text: "may be for the same child as card {other}", needs_fixing: true }]
}

fn repeat(number: Int, other: Int) -> Notice {
  Notice { card: number, text: "repeats card {other}, so only one of them is read" }
}

fn withdrawal(number: Int) -> Notice {
  Notice { card: number, text: "isn't used: permission for this birthday was withdrawn" }
}

fn set_aside(number: Int, reason: Str) -> Notice {
  Notice { card: number, text: "was set aside: {reason}", needs_fixing: true }
}
