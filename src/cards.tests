import ./samples { card, date, today }

fn mia() -> Form {
  Form { first_name: "Mia", surname: "Jones", born: "2022-01-07" }
}

fn celebrated(born: Str, sent: Str) -> (Text, Int) {
  made = Form { ..mia(), born }.to_card(1, date(sent))
  ("{made.date()}", made.age())
}

test "a card is for the nearest birthday, even across New Year" {
  expect celebrated("2022-01-07", "2027-01-07") == ("2027-01-07", 5)
  expect celebrated("2020-12-31", "2027-01-02") == ("2026-12-31", 6)
  expect celebrated("2020-01-01", "2026-12-20") == ("2027-01-01", 7)
  expect celebrated("2020-11-01", "2027-01-07") == ("2026-11-01", 6)
}

expect celebrated("2027-01-05", "2027-01-07") == ("2028-01-05", 1)
expect celebrated("2020-02-29", "2027-02-20") == ("2027-02-28", 7)
expect celebrated("2020-02-29", "2028-02-20") == ("2028-02-29", 8)

test "cards for one child agree, whoever wrote them" {
  from_granny = Form { first_name: "MÍA", surname: "jones", born: "2021-01-07", family: "F9" }
  expect from_granny.birthday(today()) == mia().birthday(today())
}

test "another name or day is another child" {
  other = each(
    Form { ..mia(), first_name: "Leo" },
    Form { ..mia(), surname: "Patel" },
    Form { ..mia(), born: "2022-01-08" },
  )
  expect other.birthday(today()) != mia().birthday(today())
}

test "a flawed form is refused" {
  expect Form { ..mia(), first_name: "" }.to_card(1, today()) fails :bad_first_name
  expect Form { ..mia(), surname: "-" }.to_card(1, today()) fails :no_surname
  expect Form { ..mia(), first_name: "Mia Jones" }.to_card(1, today()) fails :surname_in_first_name
  expect celebrated(each("7/1/22", "2022-02-30", "2027-01-08"), "2027-01-07") fails :bad_born
  expect celebrated("9999-01-01", "9999-12-31") fails :bad_born
}

test "a card keeps no surname" {
  made = card(1, "Mia", family: "Jones", message: each("From the Joneses", "from jo\u{200b}nes"))
  expect made.is_message_withheld and made.message == ""
  expect not json.encode(made).lower_ascii().contains("jones")
}

test "a message may use the first names that were listed" {
  form = Form { ..mia(), message: "Mia, love from Auntie Jo" }
  expect form.to_card(1, today()).is_message_withheld
  expect Form { ..form, other_names: "Jo" }.to_card(1, today()).message == form.message
}

table Digit  | text: Str {
  plain      | "7"
  wide       | "７"
  raised     | "²"
  keycap     | "7\u{fe0f}\u{20e3}"
  arabic     | "٧"
  devanagari | "७"
}

table Gap | text: Str {
  nothing | ""
  space   | " "
  dash    | "-"
  word    | " and then "
}

type Digits = List<(Digit, Gap)> where it.size <= 8

test "a message is read just if it has up to four digits, however they're written" (
  digits: Digits,
  is_checked: Bool,
) {
  message = "love from " + digits.map(((digit, gap)) => "{digit.text}{gap.text}").join("")
  made = Form { ..mia(), message, is_checked }.to_card(1, today())
  expect made.is_message_withheld == (digits.size > 4)
  expect made.message.is_empty() == made.is_message_withheld
}

test "a date is read if it has no slash, and no more than four digits with the age" {
  expect not card(1, "Mia", message: "5 today, 7.1").is_message_withheld
  expect card(1, "Mia", message: "5 today, {each("7.1.27", "7/1/27", "7/1")}").is_message_withheld
}

test "a birthday is near for three days on each side" {
  near = date("2027-01-01").through(date("2027-01-14")).filter(day => card(1, "Mia").is_near(day))
  expect near == date("2027-01-04").through(date("2027-01-10"))
  expect not card(1, "Mia").is_too_late(date("2027-01-10"))
  expect card(1, "Mia").is_too_late(date("2027-01-11"))
}
