test "the shortcut for plain text gives what Unicode's rules would" (text: Text) {
  for sample in [text] + List.filled_by(128, byte => " A{Char(u8(byte))}  z ") {
    expect tidy(sample) == unicode_tidy(sample)
  }
}

expect tidy(" Hip\thip\r\n hoo\u{200b}ray!🎂\u{1b}") == "Hip hip hooray!"
expect is_name(each("Mia", "Mary-Jane", "D’Arcy", "小明"))
expect not is_name(each("", "-", "Mia (Jones)", "Mia2"))

test "a surname is found in a first name" {
  expect name_or_town_has_surname(
    each("Mia Jones", "jones", "Mia-Smith", "Smithjones"),
    "Smith-Jones",
  )
  expect name_or_town_has_surname(each("Mia O'Brien", "Mia Obrien"), "O’Brien")
  expect name_or_town_has_surname("王小明", "王")
  expect not name_or_town_has_surname("Paula", "Paul")
  expect not name_or_town_has_surname("D'Arcy", "D'Souza")
}

test "a surname is found where it was run into a first name" {
  name = each("EdJones", "Edjones", "EDJONES", "JonesEd", "EJones", "JonesA", "Jonesy", "Ed Jo Nes")
  expect name_or_town_has_surname(name, "Jones")
  expect name_or_town_has_surname(each("EdLi", "EDLi", "EdLI", "LiEd"), "Li")
  expect name_or_town_has_surname(each("EdMcDonald", "EdmcDonald", "Ed Mc Donald"), "McDonald")
}

test "a first name may happen to have the letters of a short surname" {
  expect not name_or_town_has_surname(each("Olivia", "OLIVIA", "Lily", "Eli"), "Li")
  expect not name_or_town_has_surname("Лиза", "Ли")
  expect not name_or_town_has_surname("Sarah Allison", "Hall")
}

test "a surname is found where a message splits it up" {
  expect may_reveal_surname(each("the o'briens", "o brien", "o.b.r.i.e.n"), "OBrien", "Mia")
  expect may_reveal_surname("love, the de la cruzes", "Delacruz", "Mia")
  expect may_reveal_surname("from 小王", "王", "Mia 小王")
  expect not may_reveal_surname("with all our love", "Hall", "Mia")
}

test "the child's surname is found in any case or form" {
  message = each("from the joneses", "JONES", "jónes's girl", "go miajones", "love, the smiths")
  expect may_reveal_surname(message, "Smith-Jones", "Mia Jones")
  expect may_reveal_surname(each("from the lis", "mia li"), "Li", "Mia")
  expect may_reveal_surname("Love from Mum", "Love", "Mia")
}

test "a word that could be someone else's surname is found" {
  message = each(
    "Love from Granny Patel",
    "Patel family says hi",
    "from mrs patel",
    "from @patel",
    "from 王奶奶",
  )
  expect may_reveal_surname(message, "Jones", "Mia")
}

test "an ordinary message passes" {
  message = each(
    "",
    "Happy Birthday, Mia! We're so proud of our little dinosaur.",
    "Love from Mum, Dad and Leo. We miss you! XXX",
  )
  expect not may_reveal_surname(message, each("Jones", "Li"), "Mia Leo")
}

table Letter | text: Str {
  a          | "a"
  e          | "É"
  j          | "J"
  o          | "o"
  s          | "s"
  l          | "ł"
}

type Letters = List<Letter> where it.size <= 6

fn spell(letters: [Letter]) -> Text { letters.map(letter => letter.text).join("") }

test "a surname of four letters or more is found whatever is joined to it" (
  before: Letters,
  start: [Letter; 4],
  rest: Letters,
  after: Letters,
) {
  surname = spell(start) + spell(rest)
  typed =
    spell(before) + each(surname, unicode.lower(surname), identity.key(surname)) + spell(after)
  expect may_reveal_surname("from {typed}", surname, typed)
  expect name_or_town_has_surname(typed, surname) or (before.is_empty() and after == [:a])
}
