// These tests look for other spellings of a surname in card 1's message, wherever it was given.
import unicode
import ./cards
import ./runs { after_runs }

// Which line gives the surname, and when.
type Source = own | sibling_before | sibling_after | refused_correction | stranger

// Returns what's left of card 1. Each line is a run of its own, which starts from the saved inbox.
fn filed(source: Source, surname: Str, message: Str, checked: Str) -> cards.Card {
  sent = "1,Mia,Quick,2022-01-07,F1,yes,{message},{checked}"
  sibling = "2,Zed,{surname},2020-06-01,F1,no,,"
  lines: List<Text> = match source {
    :own => ["1,Mia,{surname},2022-01-07,,yes,{message},{checked}"]
    :sibling_before => [sibling, sent]
    :sibling_after => [sent, sibling]
    :refused_correction => [sent, "1,Mia,{surname},2022-01-07,,yes,,{checked}"]
    :stranger => [sibling.replace("F1", "F2"), sent]
  }

  after_runs(lines).card(1) else panic("a message never stops a card")
}

table Letter | in_surname: Str | in_message: Str {
  k          | "k"             | "k"
  l          | "L"             | "l"
  y          | "y"             | "y"
  e_acute    | "é"             | "e"
  a_umlaut   | "ä"             | "ae"
  o_umlaut   | "Ö"             | "oe"
  u_umlaut   | "ü"             | "ue"
  u_and_dots | "u\u{308}"      | "ue"
}

type Letters = List<Letter> where 2 <= it.size <= 6

test "a message never has the child's or family's surname in any of the spellings" (
  letters: Letters,
  ends_in_y: Bool,
  is_double: Bool,
  is_plural: Bool,
  runs_into_family: Bool,
  is_checked: Bool,
) {
  last = if ends_in_y { "y" } else { "x" }
  part = letters.map(letter => letter.in_surname).join("") + last
  surname = if is_double { "{part}-Brown" } else { part }

  stem = letters.map(letter => letter.in_message).join("")
  ending = if not is_plural { last } else if ends_in_y { "ies" } else { "xes" }
  word = if runs_into_family { "{each("", "the")}{stem}{ending}family" } else { stem + ending }
  message = "love from {if is_checked { unicode.upper(word) } else { word }}!"

  checked = if is_checked { "yes" } else { "" }
  for source in Source.all.filter(source => source != :stranger) {
    expect filed(source, surname, message, checked).message == ""
  }
}

test "a message may have a word that only comes close to one of those spellings" {
  (surname, message) = each(
    ("Ly", "butterflies for both families"),
    ("Li", "from our little family"),
    ("Fox", "foxglove for the family"),
    ("Lü", "a blue balloon"),
    ("Muller", "the muellers"),
    ("Kelli", "the kellys"),
  )
  expect filed(each(Source.all), surname, message, each("", "yes")).message == message
}

test "those spellings don't count for a stranger's surname" {
  (surname, word) = each(("Kelly", "kellies"), ("Müller", "mueller"), ("Fox", "foxfamily"))
  expect filed(:stranger, surname, word, "").message == word
}
