// These tests send withdrawals for a child whose family gives more than one surname.
import json
import time { Date }
import ./card_file
import ./inbox { Inbox }
import ./samples { date, today }

const header = "card,first_name,surname,born,permission,family\n"
const stopped = "isn't used: permission for this birthday was withdrawn"

// Each call is a run of its own, which ends with the saved inbox.
fn send(edit inbox: Inbox, lines: [Str], day: Date = today()) -> List<Text> {
  notices = card_file.take_in(edit inbox, header + lines.join("\n"), day)
  inbox = json.decode<Inbox>(json.encode(inbox))
  notices.map(notice => "{notice.card} {notice.text}")
}

const jones = "1,Mia,Jones,2022-01-07,yes,F1"
const smith_jones = "2,Mia,Smith-Jones,2022-01-07,yes,F1"

test "a withdrawn child isn't used under her family's other surname" {
  var inbox = Inbox.new()
  earlier: List<Str> = each(
    ["1,Mia,Jones,2022-01-07,withdrawn,F1"],
    [jones, "1,,,,withdrawn,"],
    [jones, "1,,,,withdrawn,", "1,,,,no,"],
    [jones, "1,,,,no,", "1,,,,withdrawn,"],
  )
  for line in earlier { _ = send(edit inbox, [line]) }
  expect send(edit inbox, [smith_jones]) == ["2 {stopped}"] and inbox.usable_card(2) is none
}

test "a withdrawal under another surname stops the family's card, and counts as matching it" {
  var inbox = Inbox.new()
  _ = send(edit inbox, [jones])
  for _ in 0..2 {
    expect send(edit inbox, ["2,Mia,Smith-Jones,2022-01-07,withdrawn,F1"]) == ["2 {stopped}"]
    expect inbox.usable_card(1) is none
  }
}

test "the reference may be on the line or the card, whatever else either leaves out" {
  var inbox = Inbox.new()
  earlier: List<Str> = each(
    ["1,Mia,Jones,2022-01-07,yes,", "1,,,,withdrawn,F1"],
    ["1,Mia,Jones,2022-01-07,yes,", "1,,,,no,", "1,,,,withdrawn,F1"],
    ["1,Mia,Jones,2022-01-07,withdrawn,", "1,,,,withdrawn,F1"],
    ["1,Mai,Jones,2022-01-07,yes,F1", "1,Mia,Jones,2022-01-07,withdrawn,"],
    ["1,MÍA,,2021-01-07,withdrawn,f-1"],
    [jones, "1,Mia,Jones,2022-01-07,yes,", "1,,,,withdrawn,"],
    ["1,Mia,Jones,2022-01-07,yes,F1", "3,Leo,Mia,,no,F1", "1,,,,withdrawn,"],
  )
  for line in earlier { _ = send(edit inbox, [line]) }
  expect send(edit inbox, [smith_jones]) == ["2 {stopped}"]
}

test "a withdrawn child's other surname isn't set aside, unless its number is another child's" {
  var inbox = Inbox.new()
  _ = send(edit inbox, [jones, smith_jones, "3,Ada,Okafor,2023-01-07,yes,", "1,,,,withdrawn,"])
  expect send(
    edit inbox,
    [1, 2, 3].map(number => "{number},Mia,Lee,2022-01-07,yes,F1").map(line => line[..]),
  ) == ["1 {stopped}", "2 {stopped}", "3 was set aside: its number belongs to another child's card"]
  expect inbox.usable_card(3) is not none
}

test "a card is stopped even if the correction that gave its reference was set aside" {
  var inbox = Inbox.new()
  _ = send(edit inbox, [jones, "2,Mia,Smith-Jones,2022-01-07,yes,", smith_jones])
  _ = send(edit inbox, ["{each(1, 2)},,,,withdrawn,"])
  expect inbox.usable_card(1) is none and inbox.usable_card(2) is none
}

test "a reference that was corrected to another doesn't stop a stranger" {
  var inbox = Inbox.new()
  _ = send(edit inbox, [jones, "1,Mia,Jones,2022-01-07,yes,F2", smith_jones, "1,,,,withdrawn,"])
  expect inbox.usable_card(2) is not none
}

test "a withdrawal doesn't stop the next birthday, even if the old cards are sent again" {
  var inbox = Inbox.new()
  _ = send(edit inbox, [jones, "1,,,,withdrawn,", smith_jones])
  next_year = [jones, smith_jones, "3,Mia,Smith-Jones,2022-01-07,yes,F1"]
  expect send(edit inbox, next_year, date("2028-01-01")) == ["1 {stopped}", "2 {stopped}"]
  expect inbox.usable_card(3) is not none
}

test "a withdrawal that stops no filed card still asks to be checked" {
  var inbox = Inbox.new()
  lines = "1,Mia,Jones,2022-01-07,withdrawn,F1\n2,Mia,Smith,2022-01-07,withdrawn,F1"
  expect card_file.take_in(edit inbox, header + lines, today()).map(notice => notice.needs_fixing)
    == [true, true]
}

table Child | first_name: Str | born: Str {
  mia       | "Mia"           | "2022-01-07"
  twin      | "Leo"           | "2022-01-07"
  cousin    | "Mia"           | "2022-01-08"
}

type Surname = jones | smith | chen
type Family = none_given | f1 | f2

// A card always has the same details, and a number of its own.
data Sample { child: Child, surname: Surname, family: Family }

fn Sample.number(self) -> Int { 9 * Int(@child) + 3 * Int(@surname) + Int(@family) }

fn Sample.line(self, permission: Str) -> Text {
  family = if @family == :none_given { "" } else { @family.name }
  "{@number()},{@child.first_name},{@surname.name},{@child.born},{permission},{family}"
}

type Said = yes | no | withdrawn | no_by_number | withdrawn_by_number

// What the ticket says, with no thought for the order in which things came.
type Model { sent: Set<Sample> = Set(), withdrawn: Set<Sample> = Set(), known: Set<Sample> = Set() }

fn Model.stopped(self) -> Set<Sample> {
  var found = @withdrawn
  for _ in @sent {
    for card in @sent {
      if found.any(other => are_one_child(card, other)) { _ = found.add(card) }
    }
  }

  found
}

fn are_one_child(one: Sample, other: Sample) -> Bool {
  one.child == other.child
    and (one.surname == other.surname or (one.family == other.family and one.family != :none_given))
}

// Returns the line to send. A number alone is only enough once the desk has kept it.
fn Model.take_in(edit self, card: Sample, said: Said) -> Text {
  _ = @sent.add(card)
  is_withdrawal = said is :withdrawn | :withdrawn_by_number
  is_by_number = said is :no_by_number | :withdrawn_by_number and @known.has(card)
  if is_withdrawal { _ = @withdrawn.add(card) }
  if is_withdrawal or said == :yes { _ = @known.add(card) }
  permission = if is_withdrawal { "withdrawn" } else if said == :yes { "yes" } else { "no" }
  if is_by_number { "{card.number()},,,,{permission}," } else { card.line(permission) }
}

type Run = List<(Sample, Said)> where it.size <= 5

fn check_against_model(runs: [Run]) {
  var inbox = Inbox.new(), model = Model {}
  for run in runs {
    var lines = List<Text>()
    for (card, said) in run { lines.push(model.take_in(card, said)) }
    _ = send(edit inbox, lines.map(line => line[..]))

    // No card of a withdrawn child is in use or can be put back, and nobody else is withdrawn.
    ruled_out = model.stopped()
    for card in model.sent {
      expect inbox.usable_card(card.number()) is none or not ruled_out.has(card)
      var trial = copy inbox
      notices = card_file.take_in(edit trial, header + card.line("yes"), today())
      expect (notices.map(notice => notice.text) == [stopped]) == ruled_out.has(card)
    }
  }
}

test "a withdrawal stops just its child's cards, whatever is sent and in whatever order" (
  runs: [Run; 3],
) {
  check_against_model(runs)
}

test "that holds when every card is for one child" (runs: [Run; 3]) {
  check_against_model(runs[..].map(run => {
    run.map(((card, said)) => (Sample { ..card, child: :mia }, said))
  }))
}
