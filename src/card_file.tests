import ./runs { take_lines, worded }
import ./samples { card, date, today }
import ./sheet

const mia = "1,Mia,Jones,2022-01-07,,Yes\n"

// Returns the notices, and the number of the card that would be read for Mia.
fn outcome(lines: Str) -> (List<Text>, Int?) {
  var inbox = Inbox.new()
  notices = take_lines(edit inbox, lines)
  (worded(notices), inbox.card_for(card(1, "Mia").birthday)?.number)
}

expect outcome(mia + mia) == ([], 1)

test "only yes is permission" {
  expect outcome("1,Mia,Jones,2022-01-07,,{each("", "no", "No")}\n")
    == (["1 isn't used: no permission is recorded"], none)
  expect outcome("1,Mia,Jones,2022-01-07,,{each("y", "yes?", "pending")}\n")
    == (["1 isn't used: permission has to be yes, no, withdrawn or blank"], none)
}

test "a card loses its permission even if the rest of the line is blank" {
  expect outcome(mia + "1,,,,,{each("no", "", "Withdrawn")}\n").1 is none
}

test "a repeat without permission leaves the first card alone, but a withdrawal doesn't" {
  expect outcome(mia + "2,Mia,Jones,2022-01-07,,no\n").1 == 1
  expect outcome(mia + "2,Mia,Jones,2022-01-07,,withdrawn\n" + mia).1 is none
}

test "each card that isn't read as it was sent gets a notice" {
  (line, notice) = each(
    ("2,mia,JONES,2021-01-07,,yes", "2 repeats card 1, so only one of them is read"),
    ("2,Leo,Jones,2022-01-03,,yes", "2 came too late for the birthday on 2027-01-03"),
    ("2,Leo Jones,Jones,2022-01-07,,yes", "2 was set aside: first_name includes the surname"),
    ("1,Leo,Jones,2022-01-07,,yes", "1 was set aside: its number belongs to another child's card"),
    (
      "2,Leo,Jones,2020-01-07,,yes,From the Joneses",
      "2 has a message that may reveal a surname, so the message is left out",
    ),
    (
      "2,,,,,withdrawn",
      "2 was set aside: the withdrawal needs a known card number, or first_name, surname and born",
    ),
  )
  expect outcome(mia + line) == ([notice], 1)
}

expect outcome(mia + "x,,,,,no") fails sheet.Mistake { line: 3, reason: "card has to be a number" }

test "the columns may come in any order" {
  var usual = Inbox.new(), backward = Inbox.new()
  _ = take_lines(edit usual, "1,Mia,Jones,2022-01-07,F1,yes,Love from Jo,no,York,Jo")
  text = """
    other_names,town,checked,message,permission,family,born,surname,first_name,card
    Jo,York,no,Love from Jo,yes,F1,2022-01-07,Jones,Mia,1
    """
  expect take_in(edit backward, text, today()) == [] and backward == usual
}

test "a file with two permission columns is refused" {
  var inbox = Inbox.new()
  text = "card,first_name,surname,born,permission,Permission\n1,Mia,Jones,2022-01-07,no,yes"
  expect take_in(edit inbox, text, today()) fails sheet.Mistake { line: 1, .. }
}

type Said = yes | no | withdrawn
type Number = Int where 1 <= it <= 3

test "the lowest card whose last line says yes is read" (sent: List<(Number, Said)>) {
  lines = sent.map(((number, said)) => "{number},Mia,Jones,2022-01-07,,{said.name}\n").join("")
  usable = [1, 2, 3].filter(number => sent.last_where(line => line.0 == number)?.1 == :yes)
  is_withdrawn = sent.any(line => line.1 == :withdrawn)
  expect outcome(lines).1 == if is_withdrawn { none } else { usable.first() }
}

test "a no-break space doesn't turn a withdrawal into a plain no" {
  expect outcome(mia + "2,Mia,Jones,2022-01-07,,withdrawn\u{a0}\n").1 is none
}

test "a phone number isn't read out" {
  expect outcome("1,Mia,Jones,2022-01-07,,yes,Love from Nanny on 07700 900123")
    == (["1 has a message that may reveal a surname, so the message is left out"], 1)
}
