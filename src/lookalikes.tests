import ./inbox { Inbox }
import ./runs { take_lines, worded }
import ./samples { date }

fn flaws(edit inbox: Inbox, lines: Str) -> List<Text> {
  worded(take_lines(edit inbox, lines).filter(notice => notice.needs_fixing()))
}

test "Tom and Thomas are both used, and the desk asks once if they're one child" {
  var inbox = Inbox.new()
  lines = "15,Tom,Baker,2021-01-07,,yes\n16,Thomas,Baker,2021-01-07,,yes"
  expect flaws(edit inbox, lines) == ["16 may be for the same child as card 15"]
  expect flaws(edit inbox, lines) == []
  expect inbox.cards_for(inbox.permitted.keys()).size == 2
}

table FirstName   | typed: Str | person: Int {
  tom             | "Tom"      | 1
  tom_in_capitals | "TÓM"      | 1
  thomas          | "Thomas"   | 2
  max             | "Max"      | 3
}

table Surname      | typed: Str | household: Int {
  lund             | "Lund"     | 1
  lund_in_capitals | "LUND"     | 1
  lund_lee         | "Lund-Lee" | 2
}

table Born   | typed: Str {
  usual      | "2021-01-07"
  other_year | "2020-01-07"
}

table Family | typed: Str {
  blank      | ""
  first      | "F1"
  second     | "F2"
}

// Most lines say yes, so that cards build up.
table Permission | typed: Str {
  yes            | "yes"
  capitalized    | "Yes"
  capitals       | "YES"
  no             | "no"
  withdrawn      | "withdrawn"
}

type Number = Int where 1 <= it <= 6

data Line {
  number: Number,
  first_name: FirstName,
  surname: Surname,
  born: Born,
  family: Family,
  permission: Permission,
}

type Lines = List<Line> where it.size <= 8

fn Line.text(self) -> Text {
  "{@number},{@first_name.typed},{@surname.typed},{@born.typed},{@family.typed},{@permission.typed}\n"
}

// Takes a line at a time, and compares each new card with every other.
type Model { inbox: Inbox, first_filed: Map<Int, Line> = Map() }

fn Model.warning(edit self, line: Line) -> Text? {
  _ = flaws(edit @inbox, line.text())
  card = try @inbox.card_numbered(line.number)
  if @first_filed.has(line.number) { return none }
  @first_filed[line.number] = line
  if @inbox.permitted[card.birthday].size > 1 { return none }
  for number in @first_filed.keys().sorted() {
    other = @inbox.card_numbered(number) else continue
    if number == line.number or @inbox.withdrawn.has(other.birthday) { continue }
    if other.born != card.born or (card.family is not none and other.family == card.family) {
      continue
    }

    sent = @first_filed[number]
    if sent.first_name.person == line.first_name.person
        or sent.surname.household == line.surname.household {
      return "{line.number} may be for the same child as card {number}"
    }
  }

  none
}

test "each new card is queried just if it looks like another for this year" (files: [Lines; 3]) {
  var inbox = Inbox.new()
  _ = take_lines(edit inbox, "0,Tom,Lund,2021-01-07,,yes", date("2026-01-07"))
  var model = Model { inbox }
  for lines in files {
    var expected = List<Text>()
    for line in lines {
      if model.warning(line) is some(warning) { expected.push(warning) }
    }

    found = flaws(edit inbox, lines.map(line => line.text()).join(""))
    expect found.filter(flaw => flaw.contains("may be")) == expected
  }
}

test "a card that was set aside is queried when it's first filed" {
  var inbox = Inbox.new()
  _ = flaws(edit inbox, "1,Mia,Jones,2022-01-07,F1,yes\n2,Mia,Smith,2022-01-07,F1,yes\n1,,,,,no")
  expect flaws(edit inbox, "3,Maya,Jones,2022-01-07,,yes\n2,Mia,Jones,2022-01-07,F1,yes")
    == ["2 may be for the same child as card 3"]
}

test "a card is compared by its corrected date of birth" {
  var inbox = Inbox.new()
  lines = """
    1,Tom,Baker,2020-01-07,,yes
    1,Tom,Baker,2021-01-07,,yes
    2,Max,Baker,2020-01-07,,yes
    3,Thomas,Baker,2021-01-07,,yes
    """
  expect flaws(edit inbox, lines) == ["3 may be for the same child as card 1"]
}
