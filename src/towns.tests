// These tests send files with the `town` column, and look at the notices and the town that's kept.
import json
import ./card_file
import ./inbox { Inbox }
import ./samples { today }

const header = "card,first_name,surname,born,family,permission,town,message,checked\n"
const no_town = "1 has a town that can't be used, so the town is left out"
const no_message = "1 has a message that may reveal a surname, so the message is left out"

fn mia(town: Str, message: Str = "", checked: Str = "") -> Text {
  "1,Mia,Jones,2022-01-07,F1,yes,\"{town}\",{message},{checked}\n"
}

data Outcome { town: Text = "", notices: List<Text> = [] }

// Each file is a run of its own, which starts from the saved inbox. Card 1 has to stay in use.
fn after_runs(files: [Text]) -> Outcome {
  var inbox = Inbox.new(), notices = List<card_file.Notice>()
  for lines in files {
    notices.append(card_file.take_in(edit inbox, header + lines, today()))
    inbox = json.decode<Inbox>(json.encode(inbox))
  }

  card = inbox.usable_card(1) else panic("a town never stops a card")
  Outcome { town: card.town, notices: notices.map(notice => "{notice.card} {notice.text}") }
}

test "a town may have the characters that a first name may" {
  town = each("York", "stoke-on-trent", "Bishop's Stortford", "St. John’s", "Ynys Môn", "北京")
  expect after_runs([mia(town)]) == Outcome { town }
  expect after_runs([mia(" Milton \n Keynes 🎈")]) == Outcome { town: "Milton Keynes" }
}

test "any other town is left out" {
  town = each("LS1 4AP", "Leeds, Yorkshire", "York/Leeds", "@york", "Westward Ho!", "7")
  expect after_runs([mia(town)]) == Outcome { notices: [no_town] }
}

test "what means no family means no town" {
  town =
    each("", " ", "N/A", "n.a.", "None", "NIL", "no", "Unknown", "0", "tbc", "T.B.C.", "-", "?")
  expect after_runs([mia(town)]) == Outcome {}
}

test "sending a card again corrects its town" {
  expect after_runs([mia(each("", "York")), mia("Leeds")]) == Outcome { town: "Leeds" }
  expect after_runs([mia("York"), mia("")]) == Outcome {}
  expect after_runs([mia(each("", "York", "LS1 4AP")), mia("LS1 4AP")])
    == Outcome { notices: [no_town] }
}

test "a town is reported when a message would be, and after it" {
  flawed = mia("LS1 4AP", "From the Joneses")
  expect after_runs([flawed, flawed]).notices == [no_message, no_town]
  expect after_runs(["2,Mia,Jones,2022-01-07,,yes,York,,\n" + flawed]).notices
    == ["1 repeats card 2, so only one of them is read", no_message, no_town]
  expect after_runs([flawed.replace("01-07", "01-03")]).notices
    == ["1 came too late for the birthday on 2027-01-03"]
}

test "towns make no difference to which cards look alike" {
  town = each("", "York", "Leeds")
  expect after_runs([mia("York"), "2,Mia,Chen,2022-01-07,,yes,{town},,"]).notices
    == ["2 may be for the same child as card 1"]
  expect after_runs([mia("York"), "2,Ivy,Chen,2022-01-07,,yes,{town},,"]).notices == []
}

test "a town with the child's surname is left out, even on a checked line" {
  town = each("Jones", "JONES", "Port Jónes", "jones-on-sea", "FortJones", "Jo Nes")
  expect after_runs([mia(town, checked: each("", "yes"))]) == Outcome { notices: [no_town] }
}

// Which line gives the surname, and when.
type Source = own | sibling_before | sibling_after | refused_correction

// Sends card 1, and gives the surname Ford for that child or their family.
fn with_ford(source: Source, town: Str, message: Str, checked: Str) -> Outcome {
  sent = mia(town, message, checked)
  sibling = "2,Sam,Ford,2020-06-01,F1,yes,,,"
  after_runs(match source {
    :own => [sent.replace("Jones", "Ford")]
    :sibling_before => [sibling, sent]
    :sibling_after => [sent, sibling]
    :refused_correction => [sent, "1,Mia,Ford,2022-01-07,,yes,,,{checked}"]
  })
}

test "a town never has the surname as a word, wherever that was given" {
  outcome = with_ford(each(Source.all), each("Ford", "Chandler's Ford"), "", each("", "yes"))
  expect outcome.town == "" and outcome.notices.last() == no_town
  expect not outcome.notices.has(no_message)
}

test "only a checked town may have the surname inside a word" {
  source = each(Source.all)
  expect with_ford(source, "Oxford", "", "").town == ""
  expect with_ford(source, "Oxford", "", "yes").town == "Oxford"
}

test "a message with the surname doesn't cost a card its town" {
  outcome = with_ford(each(Source.all), "York", "from the fords", "")
  expect outcome.town == "York" and outcome.notices.last() == no_message
}

test "a town is reported after the message, whichever line costs the card each of them" {
  outcome = with_ford(each(Source.all), "Ford", "from the fords", "")
  expect outcome.notices.filter(notice => notice.contains("left out")) == [no_message, no_town]
}

test "a town's notice waits for a message that's caught later in the run" {
  other = each("2,Sam,Ford,2020-06-01,,yes,,,", "1,Mia,Ford,2022-01-07,,yes,,,")
  outcome = after_runs([mia("LS1 4AP", "from the fords") + other])
  expect outcome.notices.filter(notice => notice.contains("left out")) == [no_message, no_town]
}

test "a stranger's surname doesn't rule out a town" {
  town = each("York", "york")
  expect after_runs([mia(town) + "2,Ivy,York,2022-06-01,F2,yes,,,"]) == Outcome { town }
}
