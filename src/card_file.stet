// Takes a file of cards into the inbox. It reads the lines, files or stops their cards, screens the
// inbox for surnames, and then points out any child who was stopped but is still in use.
import time { Date }
import ./cards { Card }
import ./entries { Entry, read_entries }
import ./filing { Taken, honors_withdrawals, is_safe_card_of, take_cards }
import ./inbox { Inbox }
import ./notices { Notice, left_out, towns_after_messages }
import ./stops { children_still_named, children_still_used }
import ./surnames { Surnames }

pub fn take_in(edit inbox: Inbox, text: Str, today: Date) -> List<Notice> {
  claim if fails { identical(inbox, old inbox) }
  claim if read_entries(text) returns entries {
    succeeds
      and needs_latest_yes(old inbox, entries, inbox)
      and honors_withdrawals(old inbox, entries, today, inbox)
      and hides_own_surnames(old inbox, entries, inbox)
      and learns_surnames((old inbox).surnames, entries, inbox.surnames)
  }

  // No card gives away a surname that this file or an earlier one has for its family.
  claim if succeeds { inbox.hides_family_surnames() }

  // No line without a yes leaves its child in use without saying so.
  claim if succeeds and read_entries(text) returns entries {
    every entry in entries {
      if entry.permission != :yes and inbox.used_instead_of(entry.number, today) is some(other) {
        result.has(Notice(entry.number, :still_used(other.number)))
      }
    }
  }

  // Nor does it leave the child that it names in use without saying so, whatever its number.
  claim if succeeds and read_entries(text) returns entries {
    every entry in entries {
      if entry.permission != :yes
          and entry.form.birthday(today) returns named
          and inbox.card_for(named) is some(other) {
        result.has(Notice(entry.number, :still_named(other.number)))
          or result.has(Notice(entry.number, :still_used(other.number)))
      }
    }
  }

  entries = read_entries(text)
  Taken { notices, stopped, namesakes } = take_cards(edit inbox, entries, today)
  learn_surnames(edit inbox, entries)

  // This comes last and covers every card, since siblings' cards can come in any order.
  caught = inbox.screen()
  screenings =
    caught.filter(card => not card.is_too_late(today)).flat_map(card => screened(inbox, card))
  by_number = children_still_used(inbox, stopped + caught.map(card => card.number), today)
  by_name = children_still_named(inbox, namesakes, entries, Set.of(by_number), today)
  towns_after_messages(notices + screenings) + by_number + by_name
}

// A card is usable only if its last line says yes, or if it has no line and was usable before.
spec fn needs_latest_yes(before: Inbox, entries: [Entry], after: Inbox) -> Bool {
  every card: Card {
    if after.allows(card) {
      match entries.last_where(entry => entry.number == card.number) {
        some(latest) => latest.permission == :yes
        none => before.allows_version_of(card)
      }
    }
  }
}

// A card that's new or changed comes from a line of this file, and doesn't reveal that line's
// surname or a phone number.
spec fn hides_own_surnames(before: Inbox, entries: [Entry], after: Inbox) -> Bool {
  every card: Card {
    if after.allows(card) and not before.allows_version_of(card) {
      any entry in entries { is_safe_card_of(entry, card) }
    }
  }
}

spec fn learns_surnames(before: Surnames, entries: [Entry], after: Surnames) -> Bool {
  (every surname: Text, family: Text? {
    if before.knows(surname, family) { after.knows(surname, family) }
  })
    and every entry in entries {
      entry.form.family_code() is none
        or after.knows(entry.form.given_surname(), entry.form.family_code())
    }
}

// A surname has to stay off the air even if the card that it came on isn't used.
fn learn_surnames(edit inbox: Inbox, entries: [Entry]) {
  claim learns_surnames((old inbox).surnames, entries, inbox.surnames)
  claim identical(inbox.permitted, (old inbox).permitted)
  claim identical(inbox.withdrawn, (old inbox).withdrawn)

  for entry in entries {
    inbox.learn_surname(entry.form.given_surname(), entry.form.family_code())
  }
}

// Says what the screen did to a card, which is given as it was before.
fn screened(inbox: Inbox, card: Card) -> List<Notice> {
  kept =
    inbox.card_numbered(card.number) else return [Notice(card.number, :set_aside(:family_surname))]

  left_out(card.number, kept.message != card.message, kept.town != card.town)
}
