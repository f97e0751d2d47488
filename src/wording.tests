import ./samples { card, date, today }

test "a greeting says when the birthday is" {
  (day, ending) = each(
    ("2027-01-04", "will be 5 on Thursday!"),
    ("2027-01-06", "will be 5 tomorrow!"),
    ("2027-01-07", "is 5 today!"),
    ("2027-01-08", "was 5 yesterday!"),
    ("2027-01-10", "was 5 on Thursday!"),
  )
  expect greeting([card(1, "Mia")], date(day), true) == "Happy birthday to Mia, who {ending}"
}

test "a message follows the greeting, unless it's left out" {
  mia = card(1, "Mia", message: "Love from Mum")
  expect greeting([mia], today(), true) == "Happy birthday to Mia, who is 5 today! Love from Mum."
  expect greeting([mia], today(), false) == "Happy birthday to Mia, who is 5 today!"
}

test "twins and triplets share their age and their message" {
  triplets = [(1, "Mia"), (2, "Leo"), (3, "Ada")].map(((n, name)) => card(n, name, message: "Hi!"))
  expect greeting(triplets[..2], today(), true)
    == "Happy birthday to Mia and Leo, who are both 5 today! Hi!"
  expect greeting(triplets, date("2027-01-08"), true)
    == "Happy birthday to Mia, Leo and Ada, who were all 5 yesterday! Hi!"
}

test "other siblings each have their own" {
  siblings = [card(1, "Mia"), card(2, "Leo", "2024-01-09", message: "Hi!")]
  expect greeting(siblings, today(), true)
    == "Happy birthday to Mia, who is 5 today, and to Leo, who will be 3 on Saturday! For Leo: Hi!"
}

test "five words take two seconds, and the time is rounded up before the pause" {
  expect speaking_seconds("one two three four five") == 3
  expect speaking_seconds("one two three four five six") == 4
  expect speaking_seconds("hip-hip,hooray & cheers !") == 3
}

test "long words and numbers take longer" {
  expect speaking_seconds("supercalifragilisticexpialidocious") == 3
  expect speaking_seconds("1234567890") == 5
}

test "a town follows the name, and is left out with the message" {
  mia = card(1, "Mia", message: "Hi!", town: "York")
  expect greeting([mia], today(), true) == "Happy birthday to Mia from York, who is 5 today! Hi!"
  expect greeting([mia], today(), false) == "Happy birthday to Mia, who is 5 today!"
}

test "a shared town is said once, as the first child's card spells it" {
  (leo, ivy) = (card(1, "Leo", town: "Ynys Môn"), card(3, "Ivy", town: "YNYS MÔN"))
  expect greeting([leo, ivy], today(), true)
    == "Happy birthday to Leo and Ivy from Ynys Môn, who are both 5 today!"
  expect greeting([ivy, card(2, "Ada", "2024-01-07", town: "ynys môn"), leo], today(), true)
    == "Happy birthday to Ivy and Leo from YNYS MÔN, who are both 5 today, and to Ada, who is 3 today!"
}

test "a joined greeting has no town if any child's is missing or different" {
  var siblings = [card(1, "Leo"), card(2, "Ivy"), card(3, "Ada", "2024-01-07")]
  for edit child in siblings { child.town = "Ynys Môn" }
  siblings[each(0..3)].town = each("", "Crewe", "Ynys Mon", "Ynys-Môn")
  expect greeting(siblings, today(), true)
    == "Happy birthday to Leo and Ivy, who are both 5 today, and to Ada, who is 3 today!"
}
