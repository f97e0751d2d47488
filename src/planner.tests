import ./samples { at, card }

const one_greeting = 5  // This many seconds fit one child with no message.

fn planned(cards: [Card], breaks: [(Start, Size)]) -> Desk {
  var desk = Desk.new()
  for each in cards { _ = desk.inbox.add(each) }
  for (start, seconds) in breaks { desk.schedule.set_break(start, seconds) }
  fill_breaks(edit desk, at(1))
  desk
}

// Returns a break's children, as in "Ada Mia+Leo".
fn lineup(desk: Desk, start: Start) -> Text {
  script.lines(desk, start).map(line => line.cards.map(each => each.first_name).join("+")).join(" ")
}

test "cards fill the day's breaks in order, until they're full" {
  cards = [card(4, "Sam"), card(2, "Leo"), card(1, "Mia"), card(3, "Ada")]
  desk = planned(cards, [(at(7, "16:00"), 9), (at(7), 10)])
  expect lineup(desk, at(7)) == "Mia Leo" and lineup(desk, at(7, "16:00")) == "Ada"
  expect desk.waiting(at(7).date) == [card(4, "Sam")]
}

test "a card is placed only within three days of the birthday" {
  day = each(2..14)
  expect lineup(planned([card(1, "Mia")], [(at(day), 60)]), at(day))
    == if 4 <= day <= 10 { "Mia" } else { "" }
}

test "the birthday itself comes first, and then a child whose birthday has passed" {
  cards = [card(1, "Mia", "2022-01-08"), card(2, "Leo", "2022-01-04"), card(3, "Ada")]
  expect lineup(planned(cards, [(at(7), 2 * one_greeting + 1)]), at(7)) == "Ada Leo"
  expect lineup(planned(cards, [(at(7), 60), (at(8), 60)]), at(8)) == "Mia"
}

test "a message is left out only if no break that day has room for it" {
  cards = [card(1, "Mia", message: "Lots of love from Mum and Dad")]
  roomy = planned(cards, [(at(7), one_greeting), (at(7, "16:00"), 7)])
  expect script.lines(roomy, at(7, "16:00"))[0].text.ends_with("Mum and Dad.")
  expect script.lines(planned(cards, [(at(7), 6)]), at(7))[0].text.ends_with("today!")
}

test "a later card is added to a script, unless the break has started" {
  var desk = planned([card(2, "Mia")], [(at(7), 60)])
  _ = desk.inbox.add(card(1, "Leo"))
  fill_breaks(edit desk, at(7))
  expect lineup(desk, at(7)) == "Mia"
  fill_breaks(edit desk, at(7, "07:59"))
  expect lineup(desk, at(7)) == "Mia Leo"
}

test "a card gets another place once the log shows that it was dropped" {
  var desk = planned([card(1, "Mia"), card(2, "Leo")], [(at(7), 60), (at(10), 60)])
  fill_breaks(edit desk, at(8))
  expect lineup(desk, at(10)) == ""
  _ = desk.schedule.record_log(at(7), [1])
  fill_breaks(edit desk, at(8))
  expect lineup(desk, at(10)) == "Leo"
}
