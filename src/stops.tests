// These tests send lines without a yes under any number, and look at what the run says of them.
import ./runs { take_lines, worded }
import ./samples { card, date, today }

const wrong_number = "its number belongs to another child's card"

// The first two are one child, since they share a reference.
table Named   | cells: Str                    | first_name: Str {
  mia         | "Mia,Jones,2022-01-07,F1"     | "Mia"
  mia_renamed | "Mia,Smith,2022-01-07,F1"     | "Mia"
  ada         | "Ada,Okafor,2023-01-07,"      | "Ada"
  flawed      | "Kit Marsh,Marsh,2019-01-07," | "Kit Marsh"
  nobody      | ",,,"                         | ""
}

type Permission = yes | no | revoked | withdrawn
type Number = Int where 1 <= it <= 3

data Line { number: Number, named: Named, permission: Permission }

type File = List<Line> where it.size <= 5

fn notices_for(edit inbox: Inbox, lines: [Line]) -> List<Notice> {
  rows = lines.map(line => "{line.number},{line.named.cells},{line.permission.name}\n")
  take_lines(edit inbox, rows.join(""))
}

fn busy_inbox() -> Inbox {
  var inbox = Inbox.new()
  _ = notices_for(edit inbox, [
    Line { number: 1, named: :mia, permission: :yes },
    Line { number: 2, named: :ada, permission: :yes },
  ])
  inbox
}

test "a file ends by naming each card in use whose child has a line without a yes" (
  files: [File; 3],
) {
  var inbox = busy_inbox()
  for lines in files {
    reported = notices_for(edit inbox, lines)
    notices = worded(reported)
    var expected = List<Text>()
    for line in lines.filter(line => line.permission != :yes) {
      used = [1, 2, 3].first_where(number => {
        inbox.usable_card(number) is some(kept) and kept.first_name == line.named.first_name
      }) else continue

      told = "{line.number} is stopped, but card {used} is still used for this child"
      if notices.has(told) { continue }
      outcome = "card {used} is still used for the child that it names"
      expected.push_unique("{line.number} has a line without permission, but {outcome}")
    }

    expect notices.last_items(expected.size) == expected
    expect notices.count(notice => notice.contains("has a line")) == expected.size
    expect not reported.last_items(expected.size).any(notice => notice.needs_fixing())
  }
}

test "a line without a yes has to be checked just if its number would get a yes refused" (
  lines: List<Line>,
) {
  var inbox = busy_inbox()
  for line in lines {
    var trial = copy inbox
    with_yes = notices_for(edit trial, [Line { ..line, permission: :yes }])
    is_refused = with_yes.first()?.text() == "was set aside: {wrong_number}"
    notices = notices_for(edit inbox, [line])
    query = worded(notices).find("{line.number} has to be checked: {wrong_number}")
    expect query == if is_refused and line.permission != :yes { some(1) } else { none }
    if query is some(at) { expect notices[at].needs_fixing() }
  }
}

// The lines that can be sent under the number of one of Mia's cards.
table Sent           | cells: Str {
  plain              | "Mia,Jones,2022-01-07,,yes"
  with_family        | "Mia,Jones,2022-01-07,F1,yes"
  no                 | "Mia,Jones,2022-01-07,,no"
  blank              | ",,,,"
  revoked            | ",,,,revoked"
  withdrawn          | ",,,,withdrawn"
  name_as_surname    | "Mia,Mia,2022-01-07,,yes"
  as_familys_surname | ",Mia,,F1,no"
}

type MiasNumber = Int where 0 <= it <= 3  // Card 0 is last year's.
type MiasLines = List<(MiasNumber, Sent)> where it.size <= 4

fn notices_for_mia(
  edit inbox: Inbox,
  sent: [(MiasNumber, Sent)],
  day: Date = today(),
) -> List<Notice> {
  lines = sent.map(((number, line)) => "{number},{line.cells}\n").join("")
  take_lines(edit inbox, lines, day)
}

fn is_usable(inbox: Inbox, number: Int) -> Bool {
  inbox.card_numbered(number) is some(filed) and not inbox.withdrawn.has(filed.birthday)
}

test "however a card is stopped, the run goes on to name the child's card that's still used" (
  files: [MiasLines; 3],
) {
  var inbox = Inbox.new()
  _ = notices_for_mia(edit inbox, [(0, :plain)], date("2026-01-07"))
  _ = notices_for_mia(edit inbox, [(1, :with_family), (2, :plain)])
  for sent in files {
    usable_before = [0, 1, 2, 3].filter(number => is_usable(inbox, number))
    reported = notices_for_mia(edit inbox, sent)

    // Only the notices about the child that a line names come later.
    notices =
      reported[..reported.size - reported.count(notice => notice.text().starts_with("has a line"))]
    told = notices.last_items(notices.count(notice => notice.text().starts_with("is stopped")))
    used = inbox.card_for(card(1, "Mia").birthday) else {
      expect told.is_empty()
      continue
    }

    for number in usable_before {
      expect told.count(notice => notice.card == number)
        == if is_usable(inbox, number) { 0 } else { 1 }
    }

    for notice in told {
      expect notice.text() == "is stopped, but card {used.number} is still used for this child"
      expect not is_usable(inbox, notice.card) and not notice.needs_fixing()
    }
  }
}

test "a card that's still used is named each time a line says no, even if that line has no card" {
  var inbox = Inbox.new()
  _ = notices_for_mia(edit inbox, [(1, :plain), (2, :plain)])
  for _ in 0..2 {
    expect worded(notices_for_mia(edit inbox, [(2, :no), (3, :no)])) == [
      "2 isn't used: no permission is recorded",
      "3 isn't used: no permission is recorded",
      "2 is stopped, but card 1 is still used for this child",
      "3 has a line without permission, but card 1 is still used for the child that it names",
    ]
  }
}
