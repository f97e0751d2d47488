// These tests send files with the `checked` column, and look at what would be read.
import ./runs { Source, after_giving, after_runs }

test "Edward Ward is greeted as our little star, once a person has checked his card" {
  edward = "1,Edward,Ward,2022-01-07,F1,yes,our little star,yes"
  expect after_runs([edward, "2,Ivy,Star,2022-06-01,,yes,,"]).card(1)?.message == "our little star"
}

table Surname  | text: Str {
  short        | "Li"
  four_letters | "Ward"
  long         | "Bellamy"
  accented     | "Müller"
}

// Returns the first names that can be made from a surname, and whether each plainly shows it.
fn first_names(surname: Str) -> List<(Text, Bool)> {
  lower = surname.lower_ascii()
  [
    ("{surname}", true),
    ("Ed {surname}", true),
    ("ed-{lower}", true),
    ("Ed{surname}", true),
    ("{surname}Ed", true),
    ("Ed {lower}s", true),
    ("Ed{lower}", false),
    ("{surname}ina", false),
    ("Isa{lower}a", false),
  ]
}

test "a checked first name is refused just if it shows the surname, wherever that was given" {
  (surname, source, not_yes) = (each(Surname.all), each(Source.all), each("", "y"))
  for (first_name, shows_surname) in first_names(surname.text) {
    expect (after_giving(surname.text, source, first_name, checked: "YES").card(1) is none)
      == shows_surname
    expect (after_giving(surname.text, source, first_name, checked: not_yes).card(1) is none)
      == (shows_surname or surname != :short)
  }
}

test "a checked message never has the surname, wherever that was given" {
  (surname, source) = (each(Surname.all).text, each(Source.all))
  for message in ["Love from Granny {surname}", "from the {surname.lower_ascii()}s"] {
    expect after_giving(surname, source, message: message, checked: "yes").card(1)?.message == ""
  }

  expect after_giving(surname, source, message: "Love from Oscar", checked: "yes").card(1)?.message
    == "Love from Oscar"
}

test "only a yes on the latest line spares a message with a capital or a stranger's surname" {
  message = each("Love from Oscar", "our little star", "from 奶奶 and Oscar")
  (first, latest) = (each("", "yes"), each("", "no", "yes", "Yes"))
  mia = "1,Mia,Jones,2022-01-07,{each("", "F1")},yes,{message},"
  ivy = "2,Ivy,Star,2022-06-01,F2,yes,,"
  files: List<Text> = each([ivy, mia + first, mia + latest], [mia + first, mia + latest, ivy, ""])
  expect after_runs(files).card(1)?.message == if latest is "yes" | "Yes" { message } else { "" }
}

test "a checked message still loses a title, a handle, or a surname inside a word" {
  message = each("from Mrs Patel", "from @patel", "see mia_2022", "go miajones")
  expect after_runs(["1,Mia,Jones,2022-01-07,,yes,{message},yes"]).card(1)?.message == ""
}

test "a first name that needed its check is stopped by a correction without one" {
  edward = "1,Edward,Ward,2022-01-07,,yes,,"
  expect after_runs([edward + "yes", edward]).card(1) is none
  expect after_runs([edward + "yes", edward, edward + "yes"]).card(1) is not none
  expect after_runs([edward + "yes", "1,Edward,Ward,soon,,yes,,yes"]).card(1) is not none
}

test "a check on a refused line doesn't cover the card's earlier version" {
  expect after_runs(["1,Edward,Lee,2022-01-07,,yes,,", "1,Ed,Ward,2022-01-07,,yes,,yes"]).card(1)
    is none
}
