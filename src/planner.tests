import ./report
import ./samples { at, card }

const one_greeting = 5  // This many seconds fit one child with no message.

fn planned(cards: [Card], breaks: [(Start, Size)]) -> Desk {
  var desk = Desk.new()
  for each in cards { _ = desk.inbox.add(each) }
  for (start, seconds) in breaks { desk.schedule.set_break(start, seconds) }
  fill_breaks(edit desk, at(1))
  desk
}

// Returns a break's children, as in "Ada Mia+Leo".
fn lineup(desk: Desk, start: Start) -> Text {
  script.lines(desk, start).map(line => line.cards.map(each => each.first_name).join("+")).join(" ")
}

test "cards fill the day's breaks in order, until they're full" {
  cards = [card(4, "Sam"), card(2, "Leo"), card(1, "Mia"), card(3, "Ada")]
  desk = planned(cards, [(at(7, "16:00"), 9), (at(7), 10)])
  expect lineup(desk, at(7)) == "Mia Leo" and lineup(desk, at(7, "16:00")) == "Ada"
  expect desk.waiting(at(7)) == [card(4, "Sam")]
}

test "a card is placed only within three days of the birthday" {
  day = each(2..14)
  expect lineup(planned([card(1, "Mia")], [(at(day), 60), (at(20), 0)]), at(day))
    == if 4 <= day <= 10 { "Mia" } else { "" }
}

test "the birthday itself comes first, and then a child whose birthday has passed" {
  cards = [card(1, "Mia", "2022-01-08"), card(2, "Leo", "2022-01-04"), card(3, "Ada")]
  expect lineup(planned(cards, [(at(7), 2 * one_greeting + 1), (at(8), 0)]), at(7)) == "Ada Leo"
  expect lineup(planned(cards, [(at(7), 60), (at(8), 60)]), at(8)) == "Mia"
}

test "a message is left out only if no break that day has room for it" {
  cards = [card(1, "Mia", message: "Lots of love from Mum and Dad")]
  roomy = planned(cards, [(at(7), one_greeting), (at(7, "16:00"), 7)])
  expect script.lines(roomy, at(7, "16:00"))[0].text.ends_with("Mum and Dad.")
  expect script.lines(planned(cards, [(at(7), 6)]), at(7))[0].text.ends_with("today!")
}

test "a town is left out only if no break that day has room for it and the message" {
  cards = [card(1, "Mia", message: "Love from Mum", town: "York")]
  roomy = planned(cards, [(at(7), 6), (at(7, "16:00"), 7)])
  expect script.lines(roomy, at(7, "16:00"))[0].text
    == "Happy birthday to Mia from York, who is 5 today! Love from Mum."
  expect script.lines(planned(cards, [(at(7), 6), (at(8), 60)]), at(7))[0].text
    == "Happy birthday to Mia, who is 5 today!"
}

test "a later card is added to a script, unless the break has started" {
  var desk = planned([card(2, "Mia")], [(at(7), 60)])
  _ = desk.inbox.add(card(1, "Leo"))
  fill_breaks(edit desk, at(7))
  expect lineup(desk, at(7)) == "Mia"
  fill_breaks(edit desk, at(7, "07:59"))
  expect lineup(desk, at(7)) == "Mia Leo"
}

test "a card gets another place once the log shows that it was dropped" {
  var desk = planned([card(1, "Mia"), card(2, "Leo")], [(at(7), 60), (at(10), 60)])
  fill_breaks(edit desk, at(8))
  expect lineup(desk, at(10)) == ""
  _ = desk.schedule.record_log(at(7), [1])
  fill_breaks(edit desk, at(8))
  expect lineup(desk, at(10)) == "Leo"
}

test "a dropped card comes before an ordinary one, even on that child's birthday" {
  var desk = planned([card(2, "Mia")], [(at(7), 60)])
  _ = desk.schedule.record_log(at(7), [])
  _ = desk.inbox.add(card(1, "Leo", "2022-01-08"))
  desk.schedule.set_break(at(8), one_greeting)
  fill_breaks(edit desk, at(7))
  expect lineup(desk, at(8)) == "Mia"
}

type LastYear = no_place | dropped | never_logged | aired | no_permission

test "a child who missed out last year comes first" {
  last_year = each(LastYear.all)
  mia = card(9, "Mia", "2022-01-05")
  var desk = Desk.new()
  _ = desk.inbox.add(Card { ..mia, number: 1, birthday: Birthday { ..mia.birthday, year: 2026 } })
  then = Start.read("2026-01-05 08:00") else panic("it's valid")
  desk.schedule.set_break(then, if last_year is :no_place | :no_permission { 0 } else { 60 })
  fill_breaks(edit desk, Start.read("2026-01-01 08:00") else panic("it's valid"))
  match last_year {
    :no_place | :never_logged => {}
    :dropped => _ = desk.schedule.record_log(then, [])
    :aired => _ = desk.schedule.record_log(then, [1])
    :no_permission => desk.inbox.remove(1)
  }

  // Leo has everything else on his side: a lower number, a dropped card and the day itself.
  _ = desk.inbox.add(card(2, "Leo"))
  desk.schedule.set_break(at(6), one_greeting)
  desk.schedule.set_break(at(7), 0)
  fill_breaks(edit desk, at(1))
  expect desk.schedule.record_log(at(6), []).size == 1
  _ = desk.inbox.add(mia)
  desk.schedule.set_break(at(7), one_greeting + 1)
  fill_breaks(edit desk, at(6))
  expect lineup(desk, at(7)) == if last_year is :aired | :no_permission { "Leo" } else { "Mia" }
}

fn mia_and_brother(born: Str) -> List<Card> {
  [card(1, "Mia", family: "F1"), card(2, "Ada", family: "F2"), card(3, "Leo", born, family: "f1")]
}

test "siblings whose birthdays are both near share a greeting" {
  breaks: List<(Start, Size)> = [(at(7), 60), (at(10), 60), (at(11), 60)]
  expect lineup(planned(mia_and_brother("2020-01-10"), breaks), at(7)) == "Mia+Leo Ada"
  apart = planned(mia_and_brother("2020-01-11"), breaks)
  expect lineup(apart, at(7)) == "Mia Ada" and lineup(apart, at(11)) == "Leo"
}

test "a gap that's too small for twins isn't given to one of them" {
  cards = [
    card(1, "Ada"),
    card(2, "Mia", family: "F1"),
    card(3, "Leo", family: "F1"),
    card(4, "Sam"),
  ]
  expect lineup(planned(cards, [(at(7), 2 * one_greeting)]), at(7)) == "Ada Sam"
}

test "siblings are greeted apart if no break is long enough for both" {
  desk = planned(mia_and_brother("2020-01-07"), [(at(7), 5), (at(7, "09:00"), 5), (at(8), 5)])
  expect [at(7), at(7, "09:00"), at(8)].map(start => lineup(desk, start)) == ["Mia", "Ada", "Leo"]
}

test "a child goes alone once the sibling has a place elsewhere" {
  cards = [card(1, "Ada"), card(2, "Mia", family: "F1"), card(3, "Leo", "2020-01-10", family: "F1")]
  desk = planned(cards, [(at(7), 2 * one_greeting), (at(11), 60)])
  expect lineup(desk, at(7)) == "Ada Mia" and lineup(desk, at(11)) == "Leo"
}

test "a twin who was cut from a greeting doesn't count as greeted, unless the old page was read" {
  var desk = planned(mia_and_brother("2022-01-07"), [(at(7), 60)])
  desk.inbox.remove(1)
  fill_breaks(edit desk, at(1))
  expect lineup(desk, at(7)) == "Ada Leo"

  // The twins were #1, and Leo alone is #3.
  read_out = each(1, 3)
  _ = desk.schedule.record_log(at(7), [read_out])
  expect desk.schedule.has_aired(card(3, "Leo").birthday)
  expect desk.schedule.has_aired(card(1, "Mia").birthday) == (read_out == 1)
}

test "a dropped card that joins a script isn't the one that's optional, or cut first" {
  var desk = planned([card(1, "Mia"), card(2, "Leo", "2022-01-08")], [(at(7), 5), (at(8), 10)])
  _ = desk.schedule.record_log(at(7), [])
  fill_breaks(edit desk, at(7))
  expect lineup(desk, at(8)) == "Mia Leo"
  desk.schedule.set_break(at(8), one_greeting)
  expect lineup(desk, at(8)) == "Mia"
}

// Mia missed out last year. Ada already has five of the break's ten seconds.
fn mia_wants_the_gap(other_breaks: [(Start, Size)]) -> Desk {
  mia = card(8, "Mia", family: "F1")
  last_year = Card { ..mia, number: 1, birthday: Birthday { ..mia.birthday, year: 2026 } }
  var desk = planned([last_year, card(2, "Ada")], [(at(7), 2 * one_greeting)])
  for each in [card(3, "Sam"), mia, card(9, "Leo", family: "F1")] { _ = desk.inbox.add(each) }
  for (start, seconds) in other_breaks { desk.schedule.set_break(start, seconds) }
  fill_breaks(edit desk, at(1))
  desk
}

test "a child who missed out goes alone rather than lose a gap to someone who didn't" {
  expect lineup(mia_wants_the_gap([]), at(7)) == "Mia Ada"
}

test "status says which waiting child has priority" {
  mia = card(8, "Mia")
  last_year = Card { ..mia, number: 1, birthday: Birthday { ..mia.birthday, year: 2026 } }
  expect report.status(planned([last_year, mia, card(9, "Leo")], []), at(1)) == """
    Card  Child  Birthday    Status
       1  Mia    2026-01-07  missed out
       8  Mia    2027-01-07  waiting, with priority
       9  Leo    2027-01-07  waiting
    2 cards are waiting for a place.
    """
}

test "a child who missed out stays with a sibling if any near day has room for both" {
  desk = mia_wants_the_gap([(at(4), 60)])
  expect lineup(desk, at(4)) == "Mia+Leo" and lineup(desk, at(7)) == "Ada Sam"
}

test "a longer message costs neither its own child nor another their place" {
  var desk = planned([card(5, "Mia"), card(6, "Leo")], [(at(7), 2 * one_greeting)])
  message = "Lots of love from Mum and Dad. ".repeat(each(1, 9))

  // This is either a repeat with a lower number or a correction.
  _ = desk.inbox.add(card(each(1, 5), "Mia", message: message))
  fill_breaks(edit desk, at(1))
  expect lineup(desk, at(7)) == "Mia Leo"
}

// Returns Mia's card for the 7th, after one for last year that never aired.
fn mia_who_missed_out() -> List<Card> {
  mia = card(8, "Mia", family: "F1")
  [Card { ..mia, number: 1, birthday: Birthday { ..mia.birthday, year: 2026 } }, mia]
}

test "early days are only tried once a break is listed for the birthday or later" {
  cards: List<Card> = each([card(8, "Mia")], mia_who_missed_out())
  early = at(each(4, 5, 6))
  expect lineup(planned(cards, [(early, 60), (at(6, "23:59"), 60)]), early) == ""
  expect lineup(planned(cards, [(at(each(7, 8, 31), "00:00"), 0), (early, 60)]), early) == "Mia"
}

test "a child may be joined early to a sibling's greeting" {
  desk = planned(mia_and_brother("2020-01-10"), [(at(6), 60), (at(7), 60)])
  expect lineup(desk, at(6)) == "" and lineup(desk, at(7)) == "Mia+Leo Ada"
  expect lineup(planned(mia_and_brother("2020-01-08"), [(at(6), 60)]), at(6)) == ""
}

test "a child who missed out and is joined early isn't the first to be cut" {
  others = [card(2, "Ada", "2022-01-06"), card(3, "Leo", "2020-01-06", family: "F1")]
  expect lineup(planned(mia_who_missed_out() + others, [(at(6), 60)]), at(6)) == "Leo+Mia Ada"
}

// Only the breaks up to the 7th are issued.
fn with_drafts(cards: [Card], breaks: [(Start, Size)]) -> Desk {
  var desk = Desk.new()
  desk.schedule.set_issue_until(at(7, "23:59"))
  for (start, seconds) in breaks { desk.schedule.set_break(start, seconds) }
  send(edit desk, cards)
  desk
}

fn send(edit desk: Desk, cards: [Card]) {
  for each in cards { _ = desk.inbox.add(each) }
  fill_breaks(edit desk, at(1))
}

fn drafted_in(desk: Desk, start: Start) -> Text {
  birthdays = desk.drafted.keys().filter(birthday => desk.drafted[birthday] == start)
  desk.inbox.cards_for(birthdays).map(each => each.first_name).join(" ")
}

test "a child whose best place is a draft isn't put in an issued break instead" {
  desk = with_drafts([card(1, "Mia", "2022-01-08")], [(at(7), 60), (at(8), 60)])
  expect lineup(desk, at(7)) == "" and drafted_in(desk, at(8)) == "Mia"
}

test "a child who missed out takes a draft place, and its loser isn't counted as dropped" {
  leo = card(2, "Leo", "2022-01-08")
  var desk = with_drafts([leo], [(at(8), one_greeting)])
  send(edit desk, mia_who_missed_out())
  expect drafted_in(desk, at(8)) == "Mia" and desk.waiting(at(1)) == [leo]
  expect priority_of(desk, leo) == :ordinary
}

test "a dropped card takes a draft place, and keeps its priority through any number of them" {
  cards = [card(1, "Leo", "2022-01-08"), card(2, "Mia")]
  var desk = with_drafts(cards, [(at(7), one_greeting), (at(8), one_greeting)])
  expect drafted_in(desk, at(8)) == "Leo"
  _ = desk.schedule.record_log(at(7), [])
  for day in [8, 9, 10] {
    desk.schedule.set_break(at(day), one_greeting)
    fill_breaks(edit desk, at(day - 1))
    expect drafted_in(desk, at(day)) == "Mia"
  }

  desk.schedule.set_issue_until(at(10))
  fill_breaks(edit desk, at(9))
  expect desk.schedule.slot_of(cards[1].birthday) == Slot { start: at(10), number: 1 }
}

test "siblings are joined however far apart their cards came, unless one has an issued place" {
  day = each(7, 8)
  var desk = with_drafts([card(1, "Mia", "2022-01-0{day}", family: "F1")], [(at(day), 60)])
  send(edit desk, [card(2, "Leo", "2022-01-0{day}", family: "F1")])
  desk.schedule.set_issue_until(at(8))
  fill_breaks(edit desk, at(1))
  expect lineup(desk, at(day)) == if day == 7 { "Mia Leo" } else { "Mia+Leo" }
}

test "canceling or shortening a draft frees its children at once" {
  cards = [card(1, "Mia", "2022-01-08"), card(2, "Leo", "2022-01-08")]
  var desk = with_drafts(cards, [(at(7), 60), (at(8), 60)])
  (seconds, kept, moved) = each((0, "", "Mia Leo"), (one_greeting, "Mia", "Leo"))
  desk.schedule.set_break(at(8), seconds)
  fill_breaks(edit desk, at(1))
  expect drafted_in(desk, at(8)) == kept and lineup(desk, at(7)) == moved
}
