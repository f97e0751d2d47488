// Takes a file of cards into the inbox.
import time { Date }
import ./cards { Card }
import ./entries { Entry, read_entries }
import ./filing { Taken, honors_withdrawals, is_safe_card_of, take_cards }
import ./inbox { Inbox }
import ./namesakes { Namesakes }
import ./notices { Notice, left_out, towns_after_messages }
import ./surnames { Surnames }

pub fn take_in(edit inbox: Inbox, text: Str, today: Date) -> List<Notice> {
  claim if fails { identical(inbox, old inbox) }
  claim if read_entries(text) returns entries {
    succeeds
      and needs_latest_yes(old inbox, entries, inbox)
      and honors_withdrawals(old inbox, entries, today, inbox)
      and hides_own_surnames(old inbox, entries, inbox)
      and learns_surnames((old inbox).surnames, entries, inbox.surnames)
  }

  // No card gives away a surname that this file or an earlier one has for its family.
  claim if succeeds { inbox.hides_family_surnames() }

  // No line without a yes leaves its child in use without saying so.
  claim if succeeds and read_entries(text) returns entries {
    every entry in entries {
      if entry.permission != :yes and inbox.used_instead_of(entry.number, today) is some(other) {
        result.has(Notice(entry.number, :still_used(other.number)))
      }
    }
  }

  // Nor does it leave the child that it names in use without saying so, whatever its number.
  claim if succeeds and read_entries(text) returns entries {
    every entry in entries {
      if entry.permission != :yes
          and entry.form.birthday(today) returns named
          and inbox.card_for(named) is some(other) {
        result.has(Notice(entry.number, :still_named(other.number)))
          or result.has(Notice(entry.number, :still_used(other.number)))
      }
    }
  }

  entries = read_entries(text)
  Taken { notices, stopped, namesakes } = take_cards(edit inbox, entries, today)
  learn_surnames(edit inbox, entries)

  // This comes last and covers every card, since siblings' cards can come in any order.
  caught = inbox.screen()
  screenings =
    caught.filter(card => not card.is_too_late(today)).flat_map(card => screened(inbox, card))
  by_number = children_still_used(inbox, stopped + caught.map(card => card.number), today)
  by_name = children_still_named(inbox, namesakes, entries, Set.of(by_number), today)
  towns_after_messages(notices + screenings) + by_number + by_name
}

// Returns a notice for each of these cards that's out of use while its child has another.
fn children_still_used(inbox: Inbox, numbers: [Int], today: Date) -> List<Notice> {
  claim every number in numbers {
    if inbox.used_instead_of(number, today) is some(other) {
      result.has(Notice(number, :still_used(other.number)))
    }
  }

  Set.of(numbers).filter_map(number => {
    other = try inbox.used_instead_of(number, today)
    Notice(number, :still_used(other.number))
  })
}

// Returns a notice for each line without a yes whose child has a card in use, unless that has been
// `told` already.
fn children_still_named(
  inbox: Inbox,
  namesakes: Namesakes,
  entries: [Entry],
  told: Set<Notice>,
  today: Date,
) -> List<Notice> {
  claim every entry in entries {
    if entry.permission != :yes
        and entry.form.birthday(today) returns named
        and inbox.card_for(named) is some(other) {
      result.has(Notice(entry.number, :still_named(other.number)))
        or told.has(Notice(entry.number, :still_used(other.number)))
    }
  }

  var notices = Set<Notice>()
  for at, entry in entries {
    invariant every done in entries[..at] {
      if done.permission != :yes
          and done.form.birthday(today) returns named
          and inbox.card_for(named) is some(other) {
        notices.has(Notice(done.number, :still_named(other.number)))
          or told.has(Notice(done.number, :still_used(other.number)))
      }
    }

    if entry.permission == :yes { continue }
    alias = entry.form.alias(today) else continue
    other = namesakes.card_in_use(inbox, alias) else continue
    if not told.has(Notice(entry.number, :still_used(other.number))) {
      _ = notices.add(Notice(entry.number, :still_named(other.number)))
    }
  }

  notices.keys()
}

// A card is usable only if its last line says yes, or if it has no line and was usable before.
spec fn needs_latest_yes(before: Inbox, entries: [Entry], after: Inbox) -> Bool {
  every card: Card {
    if after.allows(card) {
      match entries.last_where(entry => entry.number == card.number) {
        some(latest) => latest.permission == :yes
        none => before.allows_version_of(card)
      }
    }
  }
}

// A card that's new or changed comes from a line of this file, and doesn't reveal that line's
// surname or a phone number.
spec fn hides_own_surnames(before: Inbox, entries: [Entry], after: Inbox) -> Bool {
  every card: Card {
    if after.allows(card) and not before.allows_version_of(card) {
      any entry in entries { is_safe_card_of(entry, card) }
    }
  }
}

spec fn learns_surnames(before: Surnames, entries: [Entry], after: Surnames) -> Bool {
  (every surname: Text, family: Text? {
    if before.knows(surname, family) { after.knows(surname, family) }
  })
    and every entry in entries {
      entry.form.family_code() is none
        or after.knows(entry.form.given_surname(), entry.form.family_code())
    }
}

// A surname has to stay off the air even if the card that it came on isn't used.
fn learn_surnames(edit inbox: Inbox, entries: [Entry]) {
  claim learns_surnames((old inbox).surnames, entries, inbox.surnames)
  claim identical(inbox.permitted, (old inbox).permitted)
  claim identical(inbox.withdrawn, (old inbox).withdrawn)

  for entry in entries {
    inbox.learn_surname(entry.form.given_surname(), entry.form.family_code())
  }
}

// Says what the screen did to a card, which is given as it was before.
fn screened(inbox: Inbox, card: Card) -> List<Notice> {
  kept =
    inbox.card_numbered(card.number) else return [Notice(card.number, :set_aside(:family_surname))]

  left_out(card.number, kept.message != card.message, kept.town != card.town)
}
