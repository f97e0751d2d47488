// Values that the tests of several modules start from.
import time { Date }
import ./cards { Card, Form }
import ./start { Start }

pub fn date(text: Str) -> Date { Date.parse(text) else panic("a test's date is valid") }

// This is a Thursday.
pub fn today() -> Date { date("2027-01-07") }

pub fn card(
  number: Int,
  first_name: Str,
  born: Str = "2022-01-07",
  family: Str = "",
  message: Str = "",
  town: Str = "",
) -> Card {
  Form { first_name, surname: "Jones", born, family, town, message }.to_card(number, today())
}

// Returns the start of a break in January 2027.
pub fn at(day: Int, clock: Str = "08:00") -> Start {
  Start.read("2027-01-{day.zero_pad(2)} {clock}") else panic("a test's time is valid")
}
