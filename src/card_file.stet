// Takes a file of cards into the inbox.
import time { Date }
import ./cards { Card, Form }
import ./inbox { Inbox }
import ./sheet

// A card that `needs_fixing` was set aside, and has to be typed in again.
pub data Notice { card: Int, text: Text, needs_fixing: Bool = false }

pub fn take_in(edit inbox: Inbox, text: Str, today: Date) -> List<Notice> {
  var notices = List<Notice>()
  for row in sheet.rows(text, ["card", "first_name", "surname", "born", "permission"]) {
    number = row.cell("card").parse_digits(10) else fail row.mistake("card has to be a number")
    form = Form {
      first_name: row.cell("first_name"),
      surname: row.cell("surname"),
      born: row.cell("born"),
      family: row.cell("family"),
      message: row.cell("message"),
      other_names: row.cell("other_names"),
    }

    notices.append(take_card(edit inbox, number, row.cell("permission").lower_ascii(), form, today))
  }

  notices
}

fn take_card(
  edit inbox: Inbox,
  number: Int,
  permission: Str,
  form: Form,
  today: Date,
) -> List<Notice> {
  // Only a yes makes a card usable. Anything else stops this card, however flawed its line is.
  claim every card: Card {
    if inbox.allows(card) {
      if card.number == number { permission == "yes" } else { (old inbox).allows(card) }
    }
  }

  if permission == "withdrawn" { return [withdraw(edit inbox, number, form, today)] }
  if permission != "yes" {
    inbox.remove(number)
    return [Notice { card: number, text: "isn't used: no permission is recorded" }]
  }

  card = form.to_card(number, today) catch flaw { return [set_aside(number, flaw.message)] }
  var remarks = List<Text>()
  match inbox.add(card) {
    :added | :corrected => {}
    :repeats(other) => remarks.push("repeats card {other}, so only one of them is read")
    :unchanged => return []
    :withdrawn => return [withdrawal(number)]
    :number_taken => return [set_aside(number, "its number belongs to another child's card")]
  }

  if card.is_too_late(today) {
    remarks.push("came too late for the birthday on {card.date()}")
  } else if card.is_message_withheld {
    remarks.push("has a message that may reveal a surname, so the message is left out")
  }

  remarks.map(text => Notice { card: number, text })
}

fn withdraw(edit inbox: Inbox, number: Int, form: Form, today: Date) -> Notice {
  // The number is enough if the card is known, so the rest of the line may be blank.
  named = some(form.birthday(today)) catch _ { none }
  if inbox.withdraw(number, named) { return withdrawal(number) }
  set_aside(number, "the withdrawal needs a known card number, or first_name, surname and born")
}

fn withdrawal(number: Int) -> Notice {
  Notice { card: number, text: "isn't used: permission for this birthday was withdrawn" }
}

fn set_aside(number: Int, reason: Str) -> Notice {
  Notice { card: number, text: "was set aside: {reason}", needs_fixing: true }
}
