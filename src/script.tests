import ./samples { at, card }

// Ada's greeting takes 10 seconds, and the twins' takes 6.
fn ada_then_twins(seconds: Size) -> Desk {
  var desk = Desk.new()
  desk.schedule.set_break(at(7), seconds)
  desk.schedule.issue_breaks(at(1))
  message = "Have a roaring day, our little dinosaur. Lots of love from Mum and Dad."
  for party in [[card(1, "Ada", message: message)][..], [card(2, "Mia"), card(3, "Leo")][..]] {
    for child in party { _ = desk.inbox.add(child) }
    birthdays = party.map(child => child.birthday)
    desk.schedule.book(at(7), Greeting { birthdays, has_extras: true })
  }

  desk
}

fn numbers(desk: Desk) -> List<Int> { lines(desk, at(7)).map(line => line.number) }

test "a page is timed, and its last greeting is optional" {
  expect page(ada_then_twins(65), at(7)) == """
    BIRTHDAY GREETINGS
    Thursday 7 January 2027, 08:00
    Break 1:05, script 0:16

    #1  0:00-0:10
    Happy birthday to Ada, who is 5 today! Have a roaring day, our little
    dinosaur. Lots of love from Mum and Dad.

    #2  0:10-0:16  OPTIONAL: leave out if time is short
    Happy birthday to Mia and Leo, who are both 5 today!

    """
}

test "a shortened break loses messages first, then greetings, and the rest keep their numbers" {
  (seconds, timings) =
    each((16, "1:10 2:6"), (15, "1:5 2:6"), (11, "1:5 2:6"), (10, "1:10"), (9, "1:5"))
  expect lines(ada_then_twins(seconds), at(7)).map(line => "{line.number}:{line.seconds}").join(" ")
    == timings
  expect page(ada_then_twins(4), at(7)).ends_with("script 0:00\n\nNo greetings for this break.\n")
}

test "a message that doesn't fit doesn't keep out a shorter one after it" {
  var desk = ada_then_twins(11)
  desk.inbox.remove(2)
  sam = card(4, "Sam", message: "Love from Mum")
  _ = desk.inbox.add(sam)
  desk.schedule.book(at(7), Greeting { birthdays: [sam.birthday], has_extras: true })
  expect lines(desk, at(7)).map(line => line.text) == [
    "Happy birthday to Ada, who is 5 today!",
    "Happy birthday to Sam, who is 5 today! Love from Mum.",
  ]
}

test "a greeting that's too long doesn't keep out a shorter one after it" {
  var desk = ada_then_twins(5)
  desk.inbox.remove(1)
  sam = card(4, "Sam")
  _ = desk.inbox.add(sam)
  desk.schedule.book(at(7), Greeting { birthdays: [sam.birthday], has_extras: true })
  expect numbers(desk) == [3]
}

test "a greeting leaves the script if any of its children loses permission" {
  var desk = ada_then_twins(30)
  desk.inbox.remove(1)
  expect numbers(desk) == [2]
  desk.inbox.mark_withdrawn(desk.inbox.birthdays[2])
  expect numbers(desk) == []
}

test "wrapping keeps every word, in order" (lengths: List<u8>) {
  text = lengths.map(length => "é".repeat(length % 80 + 1)).join(" ")
  rows = wrapped(text).lines()
  expect rows.join(" ") == text
  expect rows.all(row => row.char_count() <= 72 or not row.has(' '))
}

test "a town that's added later takes time, and goes with the message before any child does" {
  (seconds, timings) = each((17, "1:11 2:6"), (16, "1:5 2:6"), (11, "1:5 2:6"))
  var desk = ada_then_twins(seconds)
  ada = desk.inbox.card_numbered(1) else panic("Ada's card is filed")
  _ = desk.inbox.add(Card { ..ada, town: "York" })
  expect lines(desk, at(7)).map(line => "{line.number}:{line.seconds}").join(" ") == timings
}
