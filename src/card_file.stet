// Takes a file of cards into the inbox.
import time { Date }
import ./cards { Card, Form }
import ./inbox { Inbox }
import ./names
import ./sheet

// A card that `needs_fixing` was set aside, and has to be typed in again.
pub data Notice { card: Int, text: Text, needs_fixing: Bool = false }

// One line of the file. Its permission is in lower case.
data Entry { number: Int, permission: Text, form: Form }

const message_left_out = "has a message that may reveal a surname, so the message is left out"

pub fn take_in(edit inbox: Inbox, text: Str, today: Date) -> List<Notice> {
  claim if fails { identical(inbox, old inbox) }
  claim if read_entries(text) returns entries {
    succeeds
      and needs_latest_yes(old inbox, entries, inbox)
      and honors_withdrawals(old inbox, entries, today, inbox)
  }

  entries = read_entries(text)
  var notices = List<Notice>()
  for at, entry in entries {
    invariant needs_latest_yes(old inbox, entries[..at], inbox)
    invariant honors_withdrawals(old inbox, entries[..at], today, inbox)

    // A surname has to stay off the air even if the card that it came on isn't used.
    inbox.learn_surname(entry.form.surname, entry.form.family_code())
    notices.append(take_card(edit inbox, entry, today))
  }

  // This comes last and covers every card, since siblings' cards can come in any order.
  for card in inbox.screen() {
    if card.is_too_late(today) { continue }
    notices.push(
      if inbox.set_aside.has(card.number) {
        set_aside(card.number, "first_name includes a surname that was given for its family")
      } else {
        Notice { card: card.number, text: message_left_out }
      }
    )
  }

  notices
}

// A card is usable only if its last line says yes, or if it has no line and was usable before.
spec fn needs_latest_yes(before: Inbox, entries: [Entry], after: Inbox) -> Bool {
  every card: Card {
    if after.allows(card) {
      match entries.last_where(entry => entry.number == card.number) {
        some(latest) => latest.permission == "yes"
        none => before.allows_version_of(card)
      }
    }
  }
}

// No line undoes a withdrawal, whether that came in this file or in an earlier one.
spec fn honors_withdrawals(before: Inbox, entries: [Entry], today: Date, after: Inbox) -> Bool {
  (every birthday in before.withdrawn { after.withdrawn.has(birthday) })
    and every entry in entries {
      if entry.permission == "withdrawn" and entry.form.birthday(today) returns named {
        after.withdrawn.has(named)
      }
    }
}

fn read_entries(text: Str) -> List<Entry> {
  sheet.rows(text, ["card", "first_name", "surname", "born", "permission"]).map(row => Entry {
    number: row.cell("card").parse_digits(10) else fail row.mistake("card has to be a number"),
    permission: row.cell("permission").lower_ascii(),
    form: Form {
      first_name: row.cell("first_name"),
      surname: row.cell("surname"),
      born: row.cell("born"),
      family: row.cell("family"),
      message: row.cell("message"),
      other_names: row.cell("other_names"),
    },
  })
}

fn take_card(edit inbox: Inbox, entry: Entry, today: Date) -> List<Notice> {
  // Only a yes makes a card usable. Anything else stops this card, however flawed its line is.
  claim every card: Card {
    if inbox.allows(card) {
      if card.number == entry.number { entry.permission == "yes" } else { (old inbox).allows(card) }
    }
  }

  claim honors_withdrawals(old inbox, [entry], today, inbox)

  Entry { number, permission, form } = entry
  if permission == "withdrawn" { return [withdraw(edit inbox, number, form, today)] }
  if permission != "yes" {
    inbox.remove(number)
    return [Notice { card: number, text: "isn't used: no permission is recorded" }]
  }

  card = form.to_card(number, today) catch flaw { return [refuse(edit inbox, entry, flaw.message)] }
  var remarks = List<Text>()
  match inbox.add(card) {
    :added | :corrected => {}
    :repeats(other) => remarks.push("repeats card {other}, so only one of them is read")
    :unchanged => return []
    :withdrawn => return [withdrawal(number)]
    :number_taken =>
      return [refuse(edit inbox, entry, "its number belongs to another child's card")]
  }

  if card.is_too_late(today) {
    remarks.push("came too late for the birthday on {card.date()}")
  } else if card.is_message_withheld {
    remarks.push(message_left_out)
  }

  remarks.map(text => Notice { card: number, text })
}

// The card's earlier version stays in use, unless this line shows that its first name has a
// surname.
fn refuse(edit inbox: Inbox, entry: Entry, reason: Str) -> Notice {
  if inbox.card_numbered(entry.number) is some(earlier)
      and names.includes_surname(earlier.first_name, entry.form.surname) {
    inbox.put_aside(entry.number)
  }

  set_aside(entry.number, reason)
}

fn withdraw(edit inbox: Inbox, number: Int, form: Form, today: Date) -> Notice {
  // The number is enough if the card is known, so the rest of the line may be blank.
  named = some(form.birthday(today)) catch _ { none }
  if inbox.withdraw(number, named) { return withdrawal(number) }
  set_aside(number, "the withdrawal needs a known card number, or first_name, surname and born")
}

fn withdrawal(number: Int) -> Notice {
  Notice { card: number, text: "isn't used: permission for this birthday was withdrawn" }
}

fn set_aside(number: Int, reason: Str) -> Notice {
  Notice { card: number, text: "was set aside: {reason}", needs_fixing: true }
}
