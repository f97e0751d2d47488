import ./runs { take_lines, worded }
import ./samples { card, date, today }
import ./sheet

const mia = "1,Mia,Jones,2022-01-07,,Yes\n"

// Returns the notices, and the number of the card that would be read for Mia.
fn outcome(lines: Str) -> (List<Text>, Int?) {
  var inbox = Inbox.new()
  notices = take_lines(edit inbox, lines)
  (worded(notices), inbox.card_for(card(1, "Mia").birthday)?.number)
}

expect outcome(mia + mia) == ([], 1)

test "only yes is permission" {
  expect outcome("1,Mia,Jones,2022-01-07,,{each("", "no", "No")}\n")
    == (["1 isn't used: no permission is recorded"], none)
  expect outcome("1,Mia,Jones,2022-01-07,,{each("y", "yes?", "pending")}\n")
    == (["1 isn't used: permission has to be yes, no, withdrawn or blank"], none)
}

test "a card loses its permission even if the rest of the line is blank" {
  expect outcome(mia + "1,,,,,{each("no", "", "Withdrawn")}\n").1 is none
}

test "a repeat without permission leaves the first card alone, but a withdrawal doesn't" {
  expect outcome(mia + "2,Mia,Jones,2022-01-07,,no\n").1 == 1
  expect outcome(mia + "2,Mia,Jones,2022-01-07,,withdrawn\n" + mia).1 is none
}

test "each card that isn't read as it was sent gets a notice" {
  (line, notice) = each(
    ("2,mia,JONES,2021-01-07,,yes", "2 repeats card 1, so only one of them is read"),
    ("2,Leo,Jones,2022-01-03,,yes", "2 came too late for the birthday on 2027-01-03"),
    ("2,Leo Jones,Jones,2022-01-07,,yes", "2 was set aside: first_name includes the surname"),
    ("1,Leo,Jones,2022-01-07,,yes", "1 was set aside: its number belongs to another child's card"),
    (
      "2,Leo,Jones,2020-01-07,,yes,From the Joneses",
      "2 has a message that may reveal a surname, so the message is left out",
    ),
    (
      "2,,,,,withdrawn",
      "2 was set aside: the withdrawal needs a known card number, or first_name, surname and born",
    ),
  )
  expect outcome(mia + line) == ([notice], 1)
}

expect outcome(mia + "x,,,,,no") fails sheet.Mistake { line: 3, reason: "card has to be a number" }

test "the columns may come in any order" {
  var usual = Inbox.new(), backward = Inbox.new()
  _ = take_lines(edit usual, "1,Mia,Jones,2022-01-07,F1,yes,Love from Jo,no,York,Jo")
  text = """
    other_names,town,checked,message,permission,family,born,surname,first_name,card
    Jo,York,no,Love from Jo,yes,F1,2022-01-07,Jones,Mia,1
    """
  expect take_in(edit backward, text, today()) == [] and backward == usual
}

test "a file with two permission columns is refused" {
  var inbox = Inbox.new()
  text = "card,first_name,surname,born,permission,Permission\n1,Mia,Jones,2022-01-07,no,yes"
  expect take_in(edit inbox, text, today()) fails sheet.Mistake { line: 1, .. }
}

type Said = yes | no | withdrawn
type Number = Int where 1 <= it <= 3

test "the lowest card whose last line says yes is read" (sent: List<(Number, Said)>) {
  lines = sent.map(((number, said)) => "{number},Mia,Jones,2022-01-07,,{said.name}\n").join("")
  usable = [1, 2, 3].filter(number => sent.last_where(line => line.0 == number)?.1 == :yes)
  is_withdrawn = sent.any(line => line.1 == :withdrawn)
  expect outcome(lines).1 == if is_withdrawn { none } else { usable.first() }
}

test "a withdrawal that misses its child isn't reported as done" {
  expect outcome(mia + "2,Mia Jones,Jones,2022-01-07,,withdrawn\n").0
    == ["2 is withdrawn, but matches no card on file: check the name and date, or use its number"]
}

test "however a withdrawal is typed, it stops the child or asks to be checked" {
  number = each(1, 2)
  first_name = each("Mia", "MÍA", "Mia Jones", "Amelia", "")
  surname = each("Jones", "Smith-Jones", "")
  born = each("2022-01-07", "2021-01-07", "2022-07-01", "2027-01-07", "7/1/22")
  var inbox = Inbox.new()
  line = "{number},{first_name},{surname},{born},,withdrawn"
  notices = take_lines(edit inbox, mia + line)
  is_stopped = inbox.card_for(card(1, "Mia").birthday) is none
  is_a_card = first_name is "Mia" | "MÍA" | "Amelia" and surname != "" and born != "7/1/22"
  is_mias = first_name != "Amelia" and surname == "Jones" and born is "2022-01-07" | "2021-01-07"
  has_wrong_number = number == 1 and is_a_card and not is_mias
  expect is_stopped or number != 1
  expect notices.any(notice => notice.needs_fixing()) == (has_wrong_number or not is_stopped)
}

test "a withdrawal that comes before its card still stops it, and is only a flaw once" {
  var inbox = Inbox.new()
  early = "2,Mia,Jones,2022-01-07,,withdrawn\n"
  notices = take_lines(edit inbox, early + early + mia)
  expect notices.map(notice => notice.needs_fixing()) == [true, false, false]
  expect notices[1].text() == notices[0].text() and inbox.card_for(card(1, "Mia").birthday) is none
}

test "a no-break space doesn't turn a withdrawal into a plain no" {
  expect outcome(mia + "2,Mia,Jones,2022-01-07,,withdrawn\u{a0}\n").1 is none
}

test "a withdrawal under the number from before a name was mended asks to be checked" {
  var inbox = Inbox.new()
  _ = take_lines(edit inbox, "2,Mai,Jones,2022-01-07,,yes\n2,,,,,no\n" + mia)
  expect take_lines(edit inbox, "2,,,,,withdrawn")[0].needs_fixing()
}

// The lines that can be sent under the number of one of Mia's cards.
table Sent           | cells: Str {
  plain              | "Mia,Jones,2022-01-07,,yes"
  with_family        | "Mia,Jones,2022-01-07,F1,yes"
  no                 | "Mia,Jones,2022-01-07,,no"
  blank              | ",,,,"
  revoked            | ",,,,revoked"
  withdrawn          | ",,,,withdrawn"
  name_as_surname    | "Mia,Mia,2022-01-07,,yes"
  as_familys_surname | ",Mia,,F1,no"
}

type MiasNumber = Int where 0 <= it <= 3  // Card 0 is last year's.
type MiasLines = List<(MiasNumber, Sent)> where it.size <= 4

fn notices_for(edit inbox: Inbox, sent: [(MiasNumber, Sent)], day: Date = today()) -> List<Notice> {
  lines = sent.map(((number, line)) => "{number},{line.cells}\n").join("")
  take_lines(edit inbox, lines, day)
}

fn is_usable(inbox: Inbox, number: Int) -> Bool {
  inbox.card_numbered(number) is some(filed) and not inbox.withdrawn.has(filed.birthday)
}

test "however a card is stopped, the run goes on to name the child's card that's still used" (
  files: [MiasLines; 3],
) {
  var inbox = Inbox.new()
  _ = notices_for(edit inbox, [(0, :plain)], date("2026-01-07"))
  _ = notices_for(edit inbox, [(1, :with_family), (2, :plain)])
  for sent in files {
    usable_before = [0, 1, 2, 3].filter(number => is_usable(inbox, number))
    reported = notices_for(edit inbox, sent)

    // Only the notices about the child that a line names come later.
    notices =
      reported[..reported.size - reported.count(notice => notice.text().starts_with("has a line"))]
    told = notices.last_items(notices.count(notice => notice.text().starts_with("is stopped")))
    used = inbox.card_for(card(1, "Mia").birthday) else {
      expect told.is_empty()
      continue
    }

    for number in usable_before {
      expect told.count(notice => notice.card == number)
        == if is_usable(inbox, number) { 0 } else { 1 }
    }

    for notice in told {
      expect notice.text() == "is stopped, but card {used.number} is still used for this child"
      expect not is_usable(inbox, notice.card) and not notice.needs_fixing()
    }
  }
}

test "a card that's still used is named each time a line says no, even if that line has no card" {
  var inbox = Inbox.new()
  _ = notices_for(edit inbox, [(1, :plain), (2, :plain)])
  for _ in 0..2 {
    expect worded(notices_for(edit inbox, [(2, :no), (3, :no)])) == [
      "2 isn't used: no permission is recorded",
      "3 isn't used: no permission is recorded",
      "2 is stopped, but card 1 is still used for this child",
      "3 has a line without permission, but card 1 is still used for the child that it names",
    ]
  }
}

test "a phone number isn't read out" {
  expect outcome("1,Mia,Jones,2022-01-07,,yes,Love from Nanny on 07700 900123")
    == (["1 has a message that may reveal a surname, so the message is left out"], 1)
}
