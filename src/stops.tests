// These tests send lines without a yes under any number, and look at what the run says of them.
import ./inbox { Inbox }
import ./notices { Notice }
import ./runs { take_lines, worded }

const wrong_number = "its number belongs to another child's card"

// The first two are one child, since they share a reference.
table Named   | cells: Str                    | first_name: Str {
  mia         | "Mia,Jones,2022-01-07,F1"     | "Mia"
  mia_renamed | "Mia,Smith,2022-01-07,F1"     | "Mia"
  ada         | "Ada,Okafor,2023-01-07,"      | "Ada"
  flawed      | "Kit Marsh,Marsh,2019-01-07," | "Kit Marsh"
  nobody      | ",,,"                         | ""
}

type Permission = yes | no | revoked | withdrawn
type Number = Int where 1 <= it <= 3

data Line { number: Number, named: Named, permission: Permission }

type File = List<Line> where it.size <= 5

fn notices_for(edit inbox: Inbox, lines: [Line]) -> List<Notice> {
  rows = lines.map(line => "{line.number},{line.named.cells},{line.permission.name}\n")
  take_lines(edit inbox, rows.join(""))
}

fn busy_inbox() -> Inbox {
  var inbox = Inbox.new()
  _ = notices_for(edit inbox, [
    Line { number: 1, named: :mia, permission: :yes },
    Line { number: 2, named: :ada, permission: :yes },
  ])
  inbox
}

test "a file ends by naming each card in use whose child has a line without a yes" (
  files: [File; 3],
) {
  var inbox = busy_inbox()
  for lines in files {
    reported = notices_for(edit inbox, lines)
    notices = worded(reported)
    var expected = List<Text>()
    for line in lines.filter(line => line.permission != :yes) {
      used = [1, 2, 3].first_where(number => {
        inbox.usable_card(number) is some(card) and card.first_name == line.named.first_name
      }) else continue

      told = "{line.number} is stopped, but card {used} is still used for this child"
      if notices.has(told) { continue }
      outcome = "card {used} is still used for the child that it names"
      expected.push_unique("{line.number} has a line without permission, but {outcome}")
    }

    expect notices.last_items(expected.size) == expected
    expect notices.count(notice => notice.contains("has a line")) == expected.size
    expect not reported.last_items(expected.size).any(notice => notice.needs_fixing())
  }
}

test "a line without a yes has to be checked just if its number would get a yes refused" (
  lines: List<Line>,
) {
  var inbox = busy_inbox()
  for line in lines {
    var trial = copy inbox
    with_yes = notices_for(edit trial, [Line { ..line, permission: :yes }])
    is_refused = with_yes.first()?.text() == "was set aside: {wrong_number}"
    notices = notices_for(edit inbox, [line])
    query = worded(notices).find("{line.number} has to be checked: {wrong_number}")
    expect query == if is_refused and line.permission != :yes { some(1) } else { none }
    if query is some(at) { expect notices[at].needs_fixing() }
  }
}
