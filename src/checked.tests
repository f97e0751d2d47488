// These tests send files with the `checked` column, and look at what would be read.
import ./cards { Card }
import ./runs { after_runs }

test "Edward Ward is greeted as our little star, once a person has checked his card" {
  edward = "1,Edward,Ward,2022-01-07,F1,yes,our little star,yes"
  expect after_runs([edward, "2,Ivy,Star,2022-06-01,,yes,,"]).card(1)?.message == "our little star"
}

table Surname  | text: Str {
  short        | "Li"
  four_letters | "Ward"
  long         | "Bellamy"
  accented     | "Müller"
}

// Which line gives the surname, and when.
type Source = own | sibling_before | sibling_after | refused_correction

// Sends card 1, and gives the surname for that child or their family.
fn given(surname: Str, source: Source, first_name: Str, message: Str, checked: Str) -> Card? {
  own = "1,{first_name},{surname},2022-01-07,F1,yes,{message},{checked}"
  other = "1,{first_name},Okafor,2022-01-07,F1,yes,{message},{checked}"
  sibling = "2,Sam,{surname},2020-06-01,F1,no,,{checked}"
  after_runs(match source {
    :own => [own]
    :sibling_before => [sibling, other]
    :sibling_after => [other, sibling]
    :refused_correction => [other, "1,Sam,{surname},2022-01-07,,yes,,{checked}"]
  }).card(1)
}

// Returns the first names that can be made from a surname, and whether each plainly shows it.
fn first_names(surname: Str) -> List<(Text, Bool)> {
  lower = surname.lower_ascii()
  [
    ("{surname}", true),
    ("Ed {surname}", true),
    ("ed-{lower}", true),
    ("Ed{surname}", true),
    ("{surname}Ed", true),
    ("Ed {lower}s", true),
    ("Ed{lower}", false),
    ("{surname}ina", false),
    ("Isa{lower}a", false),
  ]
}

test "a checked first name is refused just if it shows the surname, wherever that was given" {
  (surname, source, not_yes) = (each(Surname.all), each(Source.all), each("", "y"))
  for (first_name, shows_surname) in first_names(surname.text) {
    expect (given(surname.text, source, first_name, "", "YES") is none) == shows_surname
    expect (given(surname.text, source, first_name, "", not_yes) is none)
      == (shows_surname or surname != :short)
  }
}

test "a checked message never has the surname, wherever that was given" {
  (surname, source) = (each(Surname.all).text, each(Source.all))
  for message in ["Love from Granny {surname}", "from the {surname.lower_ascii()}s"] {
    expect given(surname, source, "Mia", message, "yes")?.message == ""
  }

  expect given(surname, source, "Mia", "Love from Oscar", "yes")?.message == "Love from Oscar"
}

test "only a yes on the latest line spares a message with a capital or a stranger's surname" {
  message = each("Love from Oscar", "our little star", "from 奶奶 and Oscar")
  (first, latest) = (each("", "yes"), each("", "no", "yes", "Yes"))
  mia = "1,Mia,Jones,2022-01-07,{each("", "F1")},yes,{message},"
  ivy = "2,Ivy,Star,2022-06-01,F2,yes,,"
  files: List<Text> = each([ivy, mia + first, mia + latest], [mia + first, mia + latest, ivy, ""])
  expect after_runs(files).card(1)?.message == if latest is "yes" | "Yes" { message } else { "" }
}

test "a checked message still loses a title, a handle, or a surname inside a word" {
  message = each("from Mrs Patel", "from @patel", "see mia_2022", "go miajones")
  expect after_runs(["1,Mia,Jones,2022-01-07,,yes,{message},yes"]).card(1)?.message == ""
}

test "a first name that needed its check is stopped by a correction without one" {
  edward = "1,Edward,Ward,2022-01-07,,yes,,"
  expect after_runs([edward + "yes", edward]).card(1) is none
  expect after_runs([edward + "yes", edward, edward + "yes"]).card(1) is not none
  expect after_runs([edward + "yes", "1,Edward,Ward,soon,,yes,,yes"]).card(1) is not none
}

test "a check on a refused line doesn't cover the card's earlier version" {
  expect after_runs(["1,Edward,Lee,2022-01-07,,yes,,", "1,Ed,Ward,2022-01-07,,yes,,yes"]).card(1)
    is none
}
