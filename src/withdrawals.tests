// These tests send withdrawals for a child whose family gives more than one surname.
import json
import time { Date }
import ./card_file
import ./inbox { Inbox }
import ./samples { today }

const header = "card,first_name,surname,born,permission,family\n"
const stopped = "isn't used: permission for this birthday was withdrawn"

// Each call is a run of its own, which ends with the saved inbox.
fn send(edit inbox: Inbox, lines: [Str], day: Date = today()) -> List<Text> {
  notices = card_file.take_in(edit inbox, header + lines.join("\n"), day)
  inbox = json.decode<Inbox>(json.encode(inbox))
  notices.map(notice => "{notice.card} {notice.text}")
}

const jones = "1,Mia,Jones,2022-01-07,yes,F1"
const smith_jones = "2,Mia,Smith-Jones,2022-01-07,yes,F1"

test "a withdrawn child isn't used under her family's other surname" {
  var inbox = Inbox.new()
  earlier: List<Str> = each(
    ["1,Mia,Jones,2022-01-07,withdrawn,F1"],
    [jones, "1,,,,withdrawn,"],
    [jones, "1,,,,withdrawn,", "1,,,,no,"],
    [jones, "1,,,,no,", "1,,,,withdrawn,"],
  )
  for line in earlier { _ = send(edit inbox, [line]) }
  expect send(edit inbox, [smith_jones]) == ["2 {stopped}"] and inbox.usable_card(2) is none
}

test "a withdrawal under another surname stops the family's card, and counts as matching it" {
  var inbox = Inbox.new()
  _ = send(edit inbox, [jones])
  for _ in 0..2 {
    expect send(edit inbox, ["2,Mia,Smith-Jones,2022-01-07,withdrawn,F1"]) == ["2 {stopped}"]
    expect inbox.usable_card(1) is none
  }
}
