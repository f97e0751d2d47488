// Takes each line of a file into the inbox, in turn. A yes files its card unless something is in
// the way, and any other line stops its card.
import time { Date }
import ./cards { Alias, Birthday, Card }
import ./corrections { screen_earlier_version }
import ./entries { Entry }
import ./inbox { Inbox }
import ./lookalikes { Lookalikes }
import ./namesakes { Namesakes }
import ./notices { Notice, Reason, left_out }
import ./withdrawals { Withdrawals }

// What one line did. If it stops its card, the run looks for another that its child still has.
data Outcome { notices: List<Notice>, stops_card: Bool = false }

// What all the lines did. `stopped` has the number on each line that stopped its card.
pub data Taken { notices: List<Notice>, stopped: List<Int>, namesakes: Namesakes }

// What stops a card with a yes from being filed.
type Obstacle = withdrawn(Alias) | namesake(Card) | number_taken

// What each line is compared with. It's worked out from the inbox, and isn't saved.
type Filer { namesakes: Namesakes, withdrawals: Withdrawals, lookalikes: Lookalikes }

pub fn take_cards(edit inbox: Inbox, entries: [Entry], today: Date) -> Taken {
  claim comes_from(old inbox, entries, inbox)
  claim honors_withdrawals(old inbox, entries, today, inbox)
  claim identical(inbox.surnames, (old inbox).surnames)
  claim notes_stops(entries, result.stopped)

  namesakes = Namesakes.of(inbox)
  withdrawals = Withdrawals.spread_saved(edit inbox, namesakes)
  var filer = Filer { namesakes, withdrawals, lookalikes: Lookalikes.of(inbox) }
  var notices = List<Notice>(), stopped = List<Int>()
  for at, entry in entries {
    invariant comes_from(old inbox, entries[..at], inbox)
    invariant honors_withdrawals(old inbox, entries[..at], today, inbox)

    outcome = filer.take_card(edit inbox, entry, today)
    if outcome.stops_card { stopped.push(entry.number) }
    notices.append(outcome.notices)
  }

  Taken { notices, stopped, namesakes: filer.namesakes }
}

fn Filer.take_card(edit self, edit inbox: Inbox, entry: Entry, today: Date) -> Outcome {
  // Only a yes makes a card usable. Anything else stops this card, however flawed its line is.
  claim every card: Card {
    if inbox.allows(card) {
      if card.number == entry.number { entry.permission == :yes } else { (old inbox).allows(card) }
    }
  }

  claim every card: Card {
    if inbox.allows(card) {
      (old inbox).allows_version_of(card) or is_safe_card_of(entry, card)
    }
  }

  claim identical(inbox.surnames, (old inbox).surnames)
  claim honors_withdrawals(old inbox, [entry], today, inbox)
  claim entry.permission == :yes or result.stops_card

  if entry.permission == :yes { return @take_yes(edit inbox, entry, today) }

  // The number is judged by the inbox as it was before this line.
  doubts = @number_query(inbox, entry, today)
  Outcome { notices: [@take_stop(edit inbox, entry, today)] + doubts, stops_card: true }
}

// Takes a line without a yes.
fn Filer.take_stop(edit self, edit inbox: Inbox, entry: Entry, today: Date) -> Notice {
  Entry { number, permission, form } = entry
  if permission == :withdrawn {
    return @withdrawals.take_line(edit inbox, edit @namesakes, entry, today)
  }

  inbox.remove(number)
  if form.alias(today) is some(alias) {
    @withdrawals.keep_alias_and_spread(edit inbox, edit @namesakes, alias)
  }

  Notice(number, if permission == :no { :no_permission } else { :permission_not_understood })
}

// Asks about a line without a yes, if a yes on it would be refused for its number.
fn Filer.number_query(self, inbox: Inbox, entry: Entry, today: Date) -> List<Notice> {
  card = entry.form.to_card(entry.number, today) catch _ { return [] }
  if @obstacle_to(inbox, card) is not some(:number_taken) { return [] }
  [Notice(entry.number, :wrong_number)]
}

fn Filer.take_yes(edit self, edit inbox: Inbox, entry: Entry, today: Date) -> Outcome {
  card = entry.form.to_card(entry.number, today) catch flaw {
    if entry.form.alias(today) is some(alias) {
      @withdrawals.keep_alias_and_spread(edit inbox, edit @namesakes, alias)
    }

    return take_refused(edit inbox, entry, :flawed(flaw))
  }

  match @obstacle_to(inbox, card) {
    some(obstacle) => @take_obstructed(edit inbox, entry, card, obstacle)
    none => Outcome { notices: @file_card(edit inbox, card, today) }
  }
}

fn Filer.obstacle_to(self, inbox: Inbox, card: Card) -> Obstacle? {
  claim if result is none { inbox.can_file(card) }

  // A line from an old file stays with the year that its number was filed under.
  numbered = inbox.birthdays.get(card.number) else card.birthday
  alias = Card { ..card, birthday: Birthday { ..card.birthday, year: numbered.year } }.alias()
  if not @withdrawals.covers(inbox, alias) {
    if @namesakes.find(inbox, alias, apart_from: card.number) is some(other) {
      return :namesake(other)
    }

    return if inbox.is_taken(card) { :number_taken } else { none }
  }

  // The number may be this child's under another surname.
  is_own_number = not inbox.is_taken(card)
    or (card.family is not none and inbox.has_alias(Alias { ..alias, birthday: numbered }))
  if is_own_number { :withdrawn(alias) } else { :number_taken }
}

fn Filer.file_card(edit self, edit inbox: Inbox, card: Card, today: Date) -> List<Notice> {
  proved require inbox.can_file(card)

  is_new = inbox.is_new(card.number)
  receipt = inbox.add(card)
  if inbox.card_numbered(card.number) is some(filed) {
    @namesakes.note(filed)
    @lookalikes.note(filed)
  }

  match receipt {
    :added if is_new and @lookalikes.find(inbox, card.number) is some(other) => {
      [Notice(card.number, :looks_like(other))] + remarks(card, today)
    }
    :added | :corrected => remarks(card, today)
    :repeats(other) => [Notice(card.number, :repeats(other))] + remarks(card, today)
    :unchanged => []
  }
}

// Says what won't be read of a card that has just been filed.
fn remarks(card: Card, today: Date) -> List<Notice> {
  if card.is_too_late(today) {
    [Notice(card.number, :too_late(card.date()))]
  } else {
    left_out(card.number, card.is_message_withheld, card.is_town_withheld)
  }
}

// Takes a yes whose card has no flaw, but has an obstacle.
fn Filer.take_obstructed(
  edit self,
  edit inbox: Inbox,
  entry: Entry,
  card: Card,
  obstacle: Obstacle,
) -> Outcome {
  claim every other: Card {
    if inbox.allows(other) {
      (old inbox).allows(other)
        or (other.number == entry.number and (old inbox).allows_version_of(other))
    }
  }

  match obstacle {
    :withdrawn(alias) => {
      @withdrawals.spread_to_later_card(edit inbox, edit @namesakes, card.number, alias)
      Outcome { notices: [Notice(card.number, :withdrawn)] }
    }
    :namesake(other) => {
      // The number goes with the other card's birthday, even if that card is given a new family.
      inbox.hold_number(card.number, other.birthday)
      @withdrawals.keep_alias_and_spread(edit inbox, edit @namesakes, other.alias())
      @withdrawals.keep_alias_and_spread(edit inbox, edit @namesakes, card.alias())
      take_refused(edit inbox, entry, :namesake(other.number))
    }
    :number_taken => {
      @withdrawals.keep_alias_and_spread(edit inbox, edit @namesakes, card.alias())
      take_refused(edit inbox, entry, :number_taken)
    }
  }
}

// Takes a yes whose card is set aside. Its line may have been a correction to one that's filed.
fn take_refused(edit inbox: Inbox, entry: Entry, reason: Reason) -> Outcome {
  claim every card: Card {
    if inbox.allows(card) {
      (old inbox).allows(card)
        or (card.number == entry.number and (old inbox).allows_version_of(card))
    }
  }

  refusal = Notice(entry.number, :set_aside(reason))
  match screen_earlier_version(edit inbox, entry) {
    none => Outcome { notices: [refusal] }
    some(:whole_card) => Outcome { notices: [refusal], stops_card: true }
    some(:extras(message, town)) => {
      Outcome { notices: [refusal] + left_out(entry.number, message, town) }
    }
  }
}

// Each usable card was usable before or comes from a line, and its last line, if any, says yes.
spec fn comes_from(before: Inbox, entries: [Entry], after: Inbox) -> Bool {
  every card: Card {
    if after.allows(card) {
      match entries.last_where(entry => entry.number == card.number) {
        some(latest) => latest.permission == :yes
          and (before.allows_version_of(card)
            or any entry in entries { is_safe_card_of(entry, card) })
        none => before.allows(card)
      }
    }
  }
}

pub spec fn is_safe_card_of(entry: Entry, card: Card) -> Bool {
  card.number == entry.number
    and card.family == entry.form.family_code()
    and card.is_checked == entry.form.is_checked
    and not card.reveals(entry.form.surname)
    and card.has_few_digits()
}

// No line undoes a withdrawal, whether that came in this file or in an earlier one.
pub spec fn honors_withdrawals(before: Inbox, entries: [Entry], today: Date, after: Inbox) -> Bool {
  (every birthday in before.withdrawn { after.withdrawn.has(birthday) })
    and every entry in entries {
      if entry.permission == :withdrawn and entry.form.birthday(today) returns named {
        after.withdrawn.has(named)
      }
    }
}

spec fn notes_stops(entries: [Entry], stopped: [Int]) -> Bool {
  every entry in entries { entry.permission == :yes or stopped.has(entry.number) }
}
