import ./card_file
import ./inbox { Inbox }
import ./samples { today }

const header = "card,first_name,surname,born,family,permission\n"

fn flaws(edit inbox: Inbox, lines: Str) -> List<Text> {
  card_file.take_in(edit inbox, header + lines, today())
    .filter(notice => notice.needs_fixing)
    .map(notice => "{notice.card} {notice.text}")
}

test "Tom and Thomas are both used, and the desk asks once if they're one child" {
  var inbox = Inbox.new()
  lines = "15,Tom,Baker,2021-01-07,,yes\n16,Thomas,Baker,2021-01-07,,yes"
  expect flaws(edit inbox, lines) == ["16 may be for the same child as card 15"]
  expect flaws(edit inbox, lines) == []
  expect inbox.cards_for(inbox.permitted.keys()).size == 2
}
