// Sends lines of cards to a desk, for the tests that don't need the command itself.
import json
import time { Date }
import ./card_file
import ./cards { Card }
import ./desk { Desk }
import ./inbox { Inbox }
import ./notices { Notice }
import ./planner
import ./samples { at, today }
import ./script

// A test's line has these columns, but may stop after the last one that it needs.
const header = "card,first_name,surname,born,family,permission,message,checked,town,other_names"

// Returns a file with the header, and with blanks for the cells that each line leaves off.
fn file_of(lines: Str) -> Text {
  var file = "{header}\n", commas = 0, is_quoted = false
  for c in "{lines}\n".chars {
    match c {
      '"' => is_quoted = not is_quoted
      ',' if not is_quoted => commas += 1
      '\n' if not is_quoted => {
        file.add(",".repeat(header.count(",") - commas))
        commas = 0
      }
      else => {}
    }

    file.push_char(c)
  }

  file
}

// Returns card 1's line, for Mia Jones of the family F1.
pub fn mia(message: Str = "", checked: Str = "", town: Str = "", other_names: Str = "") -> Text {
  "1,Mia,Jones,2022-01-07,F1,yes,{message},{checked},\"{town}\",{other_names}\n"
}

// Takes in one file, without planning or saving.
pub fn take_lines(edit inbox: Inbox, lines: Str, day: Date = today()) -> List<Notice> {
  card_file.take_in(edit inbox, file_of(lines), day)
}

// Returns each notice as in "2 repeats card 1, so only one of them is read".
pub fn worded(notices: [Notice]) -> List<Text> {
  notices.map(notice => "{notice.card} {notice.text()}")
}

// Makes one run: takes in the lines, plans, and then saves and reloads the desk.
pub fn send(edit desk: Desk, lines: Str, day: Date = today()) -> List<Text> {
  notices = take_lines(edit desk.inbox, lines, day)
  planner.fill_breaks(edit desk, at(1))
  desk = json.decode_saved<Desk>(json.encode(desk))
  worded(notices)
}

pub data Outcome { notices: List<Text>, desk: Desk }

// Sends each file in a run of its own, to a desk with a minute's break today.
pub fn after_runs(files: [Text], saved: Str = json.encode(Desk.new())) -> Outcome {
  var desk = json.decode_saved<Desk>(saved), notices = List<Text>()
  desk.schedule.set_break(at(7), 60)
  for lines in files { notices.append(send(edit desk, lines)) }
  Outcome { notices, desk }
}

// Returns all that the announcer would say in that break.
pub fn Outcome.spoken(self) -> Text { script.lines(@desk, at(7)).map(line => line.text).join(" ") }

// Returns the card with this number, if it's in use.
pub fn Outcome.card(self, number: Int) -> Card? { @desk.inbox.usable_card(number) }

// Which line gives a surname for card 1's child or their family, and when.
pub type Source =
  | own
  | own_without_family
  | sibling_before
  | sibling_after
  | stopped_sibling_before
  | stopped_sibling_after
  | refused_correction
  | other_child_under_its_number

// Sends card 1 with these details, and gives the surname from that source.
pub fn after_giving(
  surname: Str,
  source: Source,
  first_name: Str = "Mia",
  message: Str = "",
  checked: Str = "",
  town: Str = "",
) -> Outcome {
  rest = "yes,{message},{checked},{town}"
  other_surname = "1,{first_name},Quick,2022-01-07,F1,{rest}"
  sibling = "2,Zed,{surname},2020-06-01,F1,yes"
  stopped_sibling = "2,Zed,{surname},2020-06-01,F1,no,,{checked}"
  after_runs(match source {
    :own => ["1,{first_name},{surname},2022-01-07,F1,{rest}"]
    :own_without_family => ["1,{first_name},{surname},2022-01-07,,{rest}"]
    :sibling_before => [sibling, other_surname]
    :sibling_after => [other_surname, sibling]
    :stopped_sibling_before => [stopped_sibling, other_surname]
    :stopped_sibling_after => [other_surname, stopped_sibling]
    :refused_correction => [other_surname, "1,Mia,{surname},2022-01-07,,yes,,{checked}"]
    :other_child_under_its_number => [other_surname, "1,Sam,{surname},2022-01-07,,yes,,{checked}"]
  })
}
