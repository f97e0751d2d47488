// These tests send files with the `checked` column, and look at what would be read.
import json
import ./card_file
import ./cards { Card }
import ./inbox { Inbox }
import ./samples { today }

const header = "card,first_name,surname,born,family,permission,message,checked\n"

// Each file is a run of its own, which starts from the saved inbox. Returns card 1.
fn after_runs(files: [Text]) -> Card? {
  var inbox = Inbox.new()
  for lines in files {
    _ = card_file.take_in(edit inbox, header + lines, today())
    inbox = json.decode<Inbox>(json.encode(inbox))
  }

  inbox.usable_card(1)
}

test "Edward Ward is greeted as our little star, once a person has checked his card" {
  edward = "1,Edward,Ward,2022-01-07,F1,yes,our little star,yes"
  expect after_runs([edward, "2,Ivy,Star,2022-06-01,,yes,,"])?.message == "our little star"
}
