import ./samples { card, date, today }

test "a greeting says when the birthday is" {
  (day, ending) = each(
    ("2027-01-04", "will be 5 on Thursday!"),
    ("2027-01-06", "will be 5 tomorrow!"),
    ("2027-01-07", "is 5 today!"),
    ("2027-01-08", "was 5 yesterday!"),
    ("2027-01-10", "was 5 on Thursday!"),
  )
  expect greeting([card(1, "Mia")], date(day), true) == "Happy birthday to Mia, who {ending}"
}

test "a message follows the greeting, unless it's left out" {
  mia = card(1, "Mia", message: "Love from Mum")
  expect greeting([mia], today(), true) == "Happy birthday to Mia, who is 5 today! Love from Mum."
  expect greeting([mia], today(), false) == "Happy birthday to Mia, who is 5 today!"
}

test "twins and triplets share their age and their message" {
  triplets = [(1, "Mia"), (2, "Leo"), (3, "Ada")].map(((n, name)) => card(n, name, message: "Hi!"))
  expect greeting(triplets[..2], today(), true)
    == "Happy birthday to Mia and Leo, who are both 5 today! Hi!"
  expect greeting(triplets, date("2027-01-08"), true)
    == "Happy birthday to Mia, Leo and Ada, who were all 5 yesterday! Hi!"
}

test "other siblings each have their own" {
  siblings = [card(1, "Mia"), card(2, "Leo", "2024-01-09", message: "Hi!")]
  expect greeting(siblings, today(), true)
    == "Happy birthday to Mia, who is 5 today, and to Leo, who will be 3 on Saturday! For Leo: Hi!"
}

test "five words take two seconds, and the time is rounded up before the pause" {
  expect speaking_seconds("one two three four five") == 3
  expect speaking_seconds("one two three four five six") == 4
  expect speaking_seconds("hip-hip,hooray & cheers !") == 3
}

test "long words and numbers take longer" {
  expect speaking_seconds("supercalifragilisticexpialidocious") == 3
  expect speaking_seconds("1234567890") == 5
}
