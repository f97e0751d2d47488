// These tests look for other spellings of a surname in card 1's message, wherever it was given.
import unicode
import ./runs { Source, after_giving, after_runs, mia }

test "the child's surname is left out of a message that spells it another way" {
  (surname, word) = each(("Kelly", "the kellies"), ("Müller", "the muellers"), ("Fox", "foxfamily"))
  outcome = after_runs(["1,Mia,{surname},2022-01-07,,yes,love from {word}"])
  expect outcome.spoken() == "Happy birthday to Mia, who is 5 today!"
  expect outcome.notices
    == ["1 has a message that may reveal a surname, so the message is left out"]
}

table Letter | in_surname: Str | in_message: Str {
  k          | "k"             | "k"
  l          | "L"             | "l"
  y          | "y"             | "y"
  e_acute    | "é"             | "e"
  a_umlaut   | "ä"             | "ae"
  o_umlaut   | "Ö"             | "oe"
  u_umlaut   | "ü"             | "ue"
  u_and_dots | "u\u{308}"      | "ue"
}

type Letters = List<Letter> where 2 <= it.size <= 6

test "a message never has the child's or family's surname in any of the spellings" (
  letters: Letters,
  ends_in_y: Bool,
  is_double: Bool,
  is_plural: Bool,
  runs_into_family: Bool,
  is_checked: Bool,
) {
  last = if ends_in_y { "y" } else { "x" }
  part = letters.map(letter => letter.in_surname).join("") + last
  surname = if is_double { "{part}-Brown" } else { part }

  stem = letters.map(letter => letter.in_message).join("")
  ending = if not is_plural { last } else if ends_in_y { "ies" } else { "xes" }
  word = if runs_into_family { "{each("", "the")}{stem}{ending}family" } else { stem + ending }
  message = "love from {if is_checked { unicode.upper(word) } else { word }}!"

  checked = if is_checked { "yes" } else { "" }
  for source in Source.all {
    expect after_giving(surname, source, message: message, checked: checked).card(1)?.message == ""
  }
}

test "a message may have a word that only comes close to one of those spellings" {
  (surname, message) = each(
    ("Ly", "butterflies for both families"),
    ("Li", "from our little family"),
    ("Fox", "foxglove for the family"),
    ("Lü", "a blue balloon"),
    ("Muller", "the muellers"),
    ("Kelli", "the kellys"),
  )
  outcome = after_giving(surname, each(Source.all), message: message, checked: each("", "yes"))
  expect outcome.card(1)?.message == message
}

test "those spellings don't count for a stranger's surname" {
  (surname, word) = each(("Kelly", "kellies"), ("Müller", "mueller"), ("Fox", "foxfamily"))
  expect after_runs(["2,Zed,{surname},2020-06-01,F2,no", mia(word)]).card(1)?.message == word
}
