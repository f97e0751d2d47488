// Turns what a family wrote into a card that's safe to read from. A card has no surname.
import json { Json }
import time { Date }
import unicode
import ./names
import ./identity

pub const near_days = 3
const max_message_digits = 4

// The keys of what people write when there's no family reference, or no town.
const no_answer: List<Text> = ["", "na", "none", "nil", "no", "unknown", "0", "tbc"]

// A card as it was typed in. `other_names` has first names that the message may use.
pub data Form {
  first_name: Text,
  surname: Text,
  born: Text,
  family: Text = "",
  town: Text = "",
  message: Text = "",
  other_names: Text = "",
  is_checked: Bool = false,  // A person has found no surname in the first name, town or message.
}

// One birthday of one child, who is known by a fingerprint.
pub data Birthday { child: Text, year: time.Year }

pub data Card {
  number: Int,
  birthday: Birthday,
  born: Date,
  first_name: Text,
  surname_code: Text?,  // A fingerprint, which older desks didn't keep.
  family: Text?,        // A fingerprint, which siblings share.
  message: Text,
  is_message_withheld: Bool,
  town: Text = "",
  is_town_withheld: Bool = false,
  is_checked: Bool = false,
}

// A birthday under one surname. Two aliases with the same family, first name and date are for one
// child. Both texts are fingerprints.
pub data Alias { birthday: Birthday, name_and_date: Text, family: Text? }

pub Birthday is Json
pub Alias is Json
pub Card is Json

pub table Flaw          | message: Str {
  bad_first_name        | "first_name has to be a name, in letters"
  no_surname            | "surname is missing, and is needed to spot repeats"
  bad_born              | "born has to be a date such as 2021-03-09, and not in the future"
  surname_in_first_name | "first_name includes the surname"
}

// Returns the birthday that the form is for, which is the child's nearest.
pub fn Form.birthday(self, today: Date) -> Birthday {
  if not names.is_name(names.tidy(@first_name)) { fail Flaw.bad_first_name }
  if not @gives_surname() { fail Flaw.no_surname }
  born = @birth_date(today)

  child = child_code(@first_name, @surname, born)
  Birthday { child, year: nearest_birthday_year(born, today) else fail Flaw.bad_born }
}

// The year of birth is left out, since relatives often get it wrong.
fn child_code(first_name: Str, surname: Str, born: Date) -> Text {
  identity.fingerprint([first_name, surname, "{born.month}", "{born.day}"])
}

// Returns the child that the form names. Without a surname, the family's code stands in for one.
pub fn Form.alias(self, today: Date) -> Alias? {
  claim if @birthday(today) returns named { result?.birthday == named }

  family = @family_code()
  surname = if @gives_surname() { @surname } else { try family }
  birthday = Form { ..self, surname }.birthday(today) catch _ { return none }
  born = @birth_date(today) catch _ { return none }
  alias_of(birthday, names.tidy(@first_name), born, family)
}

pub fn Card.alias(self) -> Alias { alias_of(@birthday, @first_name, @born, @family) }

fn alias_of(birthday: Birthday, first_name: Str, born: Date, family: Text?) -> Alias {
  name_and_date = identity.fingerprint([first_name, "{birthday_in(born, birthday.year)}"])
  Alias { birthday, name_and_date, family }
}

// Na and Noné are names, though they have the keys of N/A and none.
fn Form.gives_surname(self) -> Bool {
  match identity.key(@surname) {
    "" => false
    "na" => not names.tidy(@surname).contains("/")
    "none" | "unknown" | "tbc" => not names.tidy(@surname).is_ascii()
    _ => true
  }
}

// Returns the surname, or a blank for a placeholder such as N/A.
pub fn Form.given_surname(self) -> Str {
  if @gives_surname() { @surname } else { "" }
}

// Returns true if this form has a placeholder, and an older desk took it for the card's surname.
pub fn Form.has_placeholder_of(self, card: Card) -> Bool {
  not @gives_surname() and card.birthday.child == child_code(card.first_name, @surname, card.born)
}

pub fn Form.family_code(self) -> Text? {
  if no_answer.has(identity.key(@family)) { none } else { identity.fingerprint([@family]) }
}

fn Form.given_town(self) -> Text? {
  if no_answer.has(identity.key(@town)) { none } else { names.tidy(@town) }
}

fn Form.has_unusable_town(self) -> Bool {
  town = @given_town() else return false
  not names.is_name(town) or names.name_or_town_has_surname(town, @surname, @is_checked)
}

fn Form.birth_date(self, today: Date) -> Date {
  born = Date.parse(@born) else fail Flaw.bad_born
  if born > today { fail Flaw.bad_born }
  born
}

pub fn Form.to_card(self, number: Int, today: Date) -> Card {
  claim if succeeds { result.number == number and @is_screened_as(result) }
  claim if succeeds {
    not result.reveals(@surname) and result.family == @family_code()
  }

  claim if succeeds { result.has_few_digits() }

  birthday = @birthday(today)
  first_name = names.tidy(@first_name)
  if names.name_or_town_has_surname(first_name, @surname, @is_checked) {
    fail Flaw.surname_in_first_name
  }

  message = names.tidy(@message)
  is_withheld = names.may_reveal_surname(
    message,
    @surname,
    "{first_name} {@other_names}",
    @is_checked,
  ) or could_have_phone_number(message)
  is_town_withheld = @has_unusable_town()
  Card {
    number,
    birthday,
    born: @birth_date(today),
    first_name,
    surname_code: identity.fingerprint([@surname]),
    family: @family_code(),
    message: if is_withheld { "" } else { message },
    is_message_withheld: is_withheld,
    town: if is_town_withheld { "" } else { @given_town() else "" },
    is_town_withheld,
    is_checked: @is_checked,
  }
}

pub proof fn no_town_gets_a_card_refused(form: Form, town: Text, number: Int, today: Date) {
  claim if form.to_card(number, today) returns card {
    Form { ..form, town }.to_card(number, today) returns other
      and other.without_town() == card.without_town()
  }
}

// The card has the form's first name, its town or none, and its message or none. Each has passed
// the screen for this surname, and a town or a message is only withheld if it didn't.
spec fn Form.is_screened_as(self, card: Card) -> Bool {
  card.first_name == names.tidy(@first_name)
    and card.is_checked == @is_checked
    and not names.name_or_town_has_surname(card.first_name, @surname, @is_checked)
    and card.is_message_withheld == @has_risky_message()
    and card.message == if card.is_message_withheld { "" } else { names.tidy(@message) }
    and card.is_town_withheld == @has_unusable_town()
    and card.town == if card.is_town_withheld { "" } else { @given_town() else "" }
}

fn Form.has_risky_message(self) -> Bool {
  first_names = "{names.tidy(@first_name)} {@other_names}"
  names.may_reveal_surname(names.tidy(@message), @surname, first_names, @is_checked)
    or could_have_phone_number(names.tidy(@message))
}

fn could_have_phone_number(message: Str) -> Bool {
  message.char_list().count(c => unicode.is_digit(c)) > max_message_digits
}

fn nearest_birthday_year(born: Date, today: Date) -> time.Year? {
  years_around(today)
    .filter(year => year > born.year)
    .min_by(year => time.days_between(today, birthday_in(born, year)).abs())
}

// Returns the years that a card sent today could be for, latest first.
pub fn years_around(today: Date) -> List<time.Year> {
  [today.year + 1, today.year, today.year - 1].filter_map(year => time.Year.of(year))
}

// A child who was born on 29 February has a birthday on the 28th in other years.
fn birthday_in(born: Date, year: time.Year) -> Date {
  Date { year, month: born.month, day: 1 }.with_day(born.day)
}

pub fn Birthday.year_before(self) -> Birthday? {
  Birthday { child: @child, year: try time.Year.of(@year - 1) }
}

pub spec fn are_for_distinct_birthdays(cards: [Card]) -> Bool {
  cards.all_distinct(card => card.birthday)
}

pub fn Card.without_message(self) -> Card {
  Card { ..self, message: "", is_message_withheld: true }
}

pub fn Card.without_town(self) -> Card { Card { ..self, town: "", is_town_withheld: true } }

// Whether this is that card, perhaps without its town or its message.
pub spec fn Card.is_version_of(self, whole: Card) -> Bool {
  self == whole
    or self == whole.without_message()
    or self == whole.without_town()
    or self == whole.without_town().without_message()
}

// Whether a part of the surname is in what the announcer would read from this card.
pub spec fn Card.reveals(self, surname: Str) -> Bool {
  names.is_named_in(@first_name, surname, @is_checked)
    or (not @town.is_empty() and names.is_named_in(@town, surname, @is_checked))
    or names.mentions(@message, surname)
}

// Whether the message has too few digits for a phone number.
pub spec fn Card.has_few_digits(self) -> Bool {
  @message.char_list().count(c => unicode.is_digit(c)) <= 4
}

pub fn Card.date(self) -> Date { birthday_in(@born, @birthday.year) }

pub fn Card.age(self) -> Int { @birthday.year - @born.year }

// This is negative before the birthday.
pub fn Card.days_late(self, day: Date) -> Int { time.days_between(@date(), day) }

pub fn Card.is_near(self, day: Date) -> Bool {
  claim result == (-3 <= time.days_between(@date(), day) <= 3)

  @days_late(day).abs() <= near_days
}

pub fn Card.is_too_late(self, today: Date) -> Bool { @days_late(today) > near_days }
