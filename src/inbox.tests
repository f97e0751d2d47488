import ./cards { Form }
import ./samples { card, date }

fn mia() -> Birthday { card(1, "Mia").birthday }

fn inbox_with_repeat() -> Inbox {
  var inbox = Inbox.new()
  expect inbox.add(card(2, "Mia")) == :added
  expect inbox.add(card(1, "MIA")) == :repeats(2)
  inbox
}

test "the lowest number is read, and a repeat only if that loses its permission" {
  var inbox = inbox_with_repeat()
  expect inbox.card_for(mia())?.number == 1
  inbox.remove(1)
  expect inbox.card_for(mia())?.number == 2
  inbox.remove(2)
  expect inbox.card_for(mia()) is none
  expect inbox.add(card(2, "Mia")) == :added
}

test "a card can be corrected, but not given to another child" {
  var inbox = inbox_with_repeat()
  expect inbox.add(card(1, "MIA")) == :unchanged
  expect inbox.add(card(1, "Mia", message: "Hooray!")) == :corrected
  expect not inbox.can_file(card(1, "Mai"))
  expect inbox.card_for(mia()) == card(1, "Mia", message: "Hooray!")
}

test "an old card that's read again isn't a card for the next birthday" {
  var inbox = inbox_with_repeat()
  form = Form { first_name: "Mia", surname: "Jones", born: "2022-01-07" }
  expect inbox.add(form.to_card(2, date("2028-01-01"))) == :unchanged
  expect inbox.add(form.to_card(3, date("2028-01-01"))) == :added
}

test "no card can be filed for a birthday that has been withdrawn" {
  var inbox = inbox_with_repeat()
  later = card(each(1, 3), "Mia")
  expect inbox.can_file(later)
  inbox.mark_withdrawn(mia())
  expect not inbox.can_file(later) and inbox.card_for(mia()) is none
}
