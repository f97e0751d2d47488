// These tests send files with the `town` column, and look at the notices and the town that's kept.
import ./runs { Source, after_giving, after_runs, mia }

const no_town = "1 has a town that can't be used, so the town is left out"
const no_message = "1 has a message that may reveal a surname, so the message is left out"

data Kept { town: Text = "", notices: List<Text> = [] }

// Returns card 1's town, along with every notice. That card has to stay in use.
fn kept(files: [Text]) -> Kept {
  outcome = after_runs(files)
  card = outcome.card(1) else panic("a town never stops a card")
  Kept { town: card.town, notices: outcome.notices }
}

test "a town may have the characters that a first name may" {
  town = each("York", "stoke-on-trent", "Bishop's Stortford", "St. John’s", "Ynys Môn", "北京")
  expect kept([mia(town: town)]) == Kept { town }
  expect kept([mia(town: " Milton \n Keynes 🎈")]) == Kept { town: "Milton Keynes" }
}

test "any other town is left out" {
  town = each("LS1 4AP", "Leeds, Yorkshire", "York/Leeds", "@york", "Westward Ho!", "7")
  expect kept([mia(town: town)]) == Kept { notices: [no_town] }
}

test "what means no family means no town" {
  town =
    each("", " ", "N/A", "n.a.", "None", "NIL", "no", "Unknown", "0", "tbc", "T.B.C.", "-", "?")
  expect kept([mia(town: town)]) == Kept {}
}

test "sending a card again corrects its town" {
  expect kept([mia(town: each("", "York")), mia(town: "Leeds")]) == Kept { town: "Leeds" }
  expect kept([mia(town: "York"), mia(town: "")]) == Kept {}
  expect kept([mia(town: each("", "York", "LS1 4AP")), mia(town: "LS1 4AP")])
    == Kept { notices: [no_town] }
}

test "a town is reported when a message would be, and after it" {
  flawed = mia("From the Joneses", town: "LS1 4AP")
  expect kept([flawed, flawed]).notices == [no_message, no_town]
  expect kept(["2,Mia,Jones,2022-01-07,,yes,,,York\n" + flawed]).notices
    == ["1 repeats card 2, so only one of them is read", no_message, no_town]
  expect kept([flawed.replace("01-07", "01-03")]).notices
    == ["1 came too late for the birthday on 2027-01-03"]
}

test "towns make no difference to which cards look alike" {
  town = each("", "York", "Leeds")
  expect kept([mia(town: "York"), "2,Mia,Chen,2022-01-07,,yes,,,{town}"]).notices
    == ["2 may be for the same child as card 1"]
  expect kept([mia(town: "York"), "2,Ivy,Chen,2022-01-07,,yes,,,{town}"]).notices == []
}

test "a town with the child's surname is left out, even on a checked line" {
  town = each("Jones", "JONES", "Port Jónes", "jones-on-sea", "FortJones", "Jo Nes")
  expect kept([mia(checked: each("", "yes"), town: town)]) == Kept { notices: [no_town] }
}

test "a town never has the surname as a word, wherever that was given" {
  town = each("Ford", "Chandler's Ford")
  outcome = after_giving("Ford", each(Source.all), checked: each("", "yes"), town: town)
  expect outcome.card(1)?.town == "" and outcome.notices.last() == no_town
  expect not outcome.notices.has(no_message)
}

test "only a checked town may have the surname inside a word" {
  source = each(Source.all)
  expect after_giving("Ford", source, town: "Oxford").card(1)?.town == ""
  expect after_giving("Ford", source, checked: "yes", town: "Oxford").card(1)?.town == "Oxford"
}

test "a message with the surname doesn't cost a card its town" {
  outcome = after_giving("Ford", each(Source.all), message: "from the fords", town: "York")
  expect outcome.card(1)?.town == "York" and outcome.notices.last() == no_message
}

test "a town is reported after the message, whichever line costs the card each of them" {
  outcome = after_giving("Ford", each(Source.all), message: "from the fords", town: "Ford")
  expect outcome.notices.filter(notice => notice.contains("left out")) == [no_message, no_town]
}

test "a town's notice waits for a message that's caught later in the run" {
  other = each("2,Sam,Ford,2020-06-01,,yes", "1,Mia,Ford,2022-01-07,,yes")
  outcome = kept([mia("from the fords", town: "LS1 4AP") + other])
  expect outcome.notices.filter(notice => notice.contains("left out")) == [no_message, no_town]
}

test "a stranger's surname doesn't rule out a town" {
  town = each("York", "york")
  expect kept([mia(town: town) + "2,Ivy,York,2022-06-01,F2,yes"]) == Kept { town }
}
