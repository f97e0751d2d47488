// These tests send withdrawals, and look at which cards they stop and what the run says.
import ./desk { Desk }
import ./runs { after_runs, send, take_lines }
import ./samples { card, date }

const stopped = "isn't used: permission for this birthday was withdrawn"

const mia = "1,Mia,Jones,2022-01-07,,yes\n"
const jones = "1,Mia,Jones,2022-01-07,F1,yes"
const smith_jones = "2,Mia,Smith-Jones,2022-01-07,F1,yes"

fn mias_birthday() -> Birthday { card(1, "Mia").birthday }

fn inbox_with_repeat() -> Inbox {
  var inbox = Inbox.new()
  _ = take_lines(edit inbox, "2,Mia,Jones,2022-01-07,,yes\n1,MIA,Jones,2022-01-07,,yes")
  inbox
}

test "a withdrawal covers repeats and later cards" {
  var inbox = inbox_with_repeat()
  expect rule_out(edit inbox, each(1, 2), each(none, some(mias_birthday())))
  later = each(1, 3)
  expect take_lines(edit inbox, "{later},Mia,Jones,2022-01-07,,yes") == [Notice(later, :withdrawn)]
  expect inbox.card_for(mias_birthday()) is none
}

test "a withdrawal under the wrong number still covers the child that it names" {
  var inbox = inbox_with_repeat()
  _ = inbox.add(card(3, "Leo"))
  expect not rule_out(edit inbox, 9, none)
  expect rule_out(edit inbox, each(3, 9), mias_birthday())
  expect inbox.card_for(mias_birthday()) is none
}

test "a withdrawn child isn't used under her family's other surname" {
  var desk = Desk.new()
  earlier: List<Str> = each(
    ["1,Mia,Jones,2022-01-07,F1,withdrawn"],
    [jones, "1,,,,,withdrawn"],
    [jones, "1,,,,,withdrawn", "1,,,,,no"],
    [jones, "1,,,,,no", "1,,,,,withdrawn"],
  )
  for line in earlier { _ = send(edit desk, line) }
  expect send(edit desk, smith_jones) == ["2 {stopped}"] and desk.inbox.usable_card(2) is none
}

test "a withdrawal under another surname stops the family's card, and counts as matching it" {
  var desk = Desk.new()
  _ = send(edit desk, jones)
  for _ in 0..2 {
    expect send(edit desk, "2,Mia,Smith-Jones,2022-01-07,F1,withdrawn") == ["2 {stopped}"]
    expect desk.inbox.usable_card(1) is none
  }
}

test "the reference may be on the line or the card, whatever else either leaves out" {
  var desk = Desk.new()
  earlier: List<Str> = each(
    ["1,Mia,Jones,2022-01-07,,yes", "1,,,,F1,withdrawn"],
    ["1,Mia,Jones,2022-01-07,,yes", "1,,,,,no", "1,,,,F1,withdrawn"],
    ["1,Mia,Jones,2022-01-07,,withdrawn", "1,,,,F1,withdrawn"],
    ["1,Mai,Jones,2022-01-07,F1,yes", "1,Mia,Jones,2022-01-07,,withdrawn"],
    ["1,MÍA,,2021-01-07,f-1,withdrawn"],
    [jones, "1,Mia,Jones,2022-01-07,,yes", "1,,,,,withdrawn"],
    ["1,Mia,Jones,2022-01-07,F1,yes", "3,Leo,Mia,,F1,no", "1,,,,,withdrawn"],
  )
  for line in earlier { _ = send(edit desk, line) }
  expect send(edit desk, smith_jones) == ["2 {stopped}"]
}

test "a withdrawn child's other surname isn't set aside, unless its number is another child's" {
  var desk = Desk.new()
  _ = send(
    edit desk,
    [jones, smith_jones, "3,Ada,Okafor,2023-01-07,,yes", "1,,,,,withdrawn"].join("\n"),
  )
  as_lee = [1, 2, 3].map(number => "{number},Mia,Lee,2022-01-07,F1,yes")
  expect send(edit desk, as_lee.join("\n"))
    == ["1 {stopped}", "2 {stopped}", "3 was set aside: its number belongs to another child's card"]
  expect desk.inbox.usable_card(3) is not none
}

test "a card is stopped even if the correction that gave its reference was set aside" {
  var desk = Desk.new()
  _ = send(edit desk, [jones, "2,Mia,Smith-Jones,2022-01-07,,yes", smith_jones].join("\n"))
  _ = send(edit desk, "{each(1, 2)},,,,,withdrawn")
  expect desk.inbox.usable_card(1) is none and desk.inbox.usable_card(2) is none
}

test "a reference that was corrected to another doesn't stop a stranger" {
  var desk = Desk.new()
  _ = send(
    edit desk,
    [jones, "1,Mia,Jones,2022-01-07,F2,yes", smith_jones, "1,,,,,withdrawn"].join("\n"),
  )
  expect desk.inbox.usable_card(2) is not none
}

test "a withdrawal doesn't stop the next birthday, even if the old cards are sent again" {
  var desk = Desk.new()
  _ = send(edit desk, [jones, "1,,,,,withdrawn", smith_jones].join("\n"))
  next_year = [jones, smith_jones, "3,Mia,Smith-Jones,2022-01-07,F1,yes"]
  expect send(edit desk, next_year.join("\n"), date("2028-01-01")) == ["1 {stopped}", "2 {stopped}"]
  expect desk.inbox.usable_card(3) is not none
}

test "a withdrawal that stops no filed card still asks to be checked" {
  var inbox = Inbox.new()
  lines = "1,Mia,Jones,2022-01-07,F1,withdrawn\n2,Mia,Smith,2022-01-07,F1,withdrawn"
  expect take_lines(edit inbox, lines).map(notice => notice.needs_fixing()) == [true, true]
}

test "a withdrawal that misses its child isn't reported as done" {
  expect after_runs([mia + "2,Mia Jones,Jones,2022-01-07,,withdrawn"]).notices
    == ["2 is withdrawn, but matches no card on file: check the name and date, or use its number"]
}

test "however a withdrawal is typed, it stops the child or asks to be checked" {
  number = each(1, 2)
  first_name = each("Mia", "MÍA", "Mia Jones", "Amelia", "")
  surname = each("Jones", "Smith-Jones", "")
  born = each("2022-01-07", "2021-01-07", "2022-07-01", "2027-01-07", "7/1/22")
  var inbox = Inbox.new()
  line = "{number},{first_name},{surname},{born},,withdrawn"
  notices = take_lines(edit inbox, mia + line)
  is_stopped = inbox.card_for(mias_birthday()) is none
  is_a_card = first_name is "Mia" | "MÍA" | "Amelia" and surname != "" and born != "7/1/22"
  is_mias = first_name != "Amelia" and surname == "Jones" and born is "2022-01-07" | "2021-01-07"
  has_wrong_number = number == 1 and is_a_card and not is_mias
  expect is_stopped or number != 1
  expect notices.any(notice => notice.needs_fixing()) == (has_wrong_number or not is_stopped)
}

test "a withdrawal that comes before its card still stops it, and is only a flaw once" {
  var inbox = Inbox.new()
  early = "2,Mia,Jones,2022-01-07,,withdrawn\n"
  notices = take_lines(edit inbox, early + early + mia)
  expect notices.map(notice => notice.needs_fixing()) == [true, false, false]
  expect notices[1].text() == notices[0].text() and inbox.card_for(mias_birthday()) is none
}

test "a withdrawal under the number from before a name was mended asks to be checked" {
  var inbox = Inbox.new()
  _ = take_lines(edit inbox, "2,Mai,Jones,2022-01-07,,yes\n2,,,,,no\n" + mia)
  expect take_lines(edit inbox, "2,,,,,withdrawn")[0].needs_fixing()
}

table Child | first_name: Str | born: Str {
  mia       | "Mia"           | "2022-01-07"
  twin      | "Leo"           | "2022-01-07"
  cousin    | "Mia"           | "2022-01-08"
}

type Surname = jones | smith | chen
type Family = none_given | f1 | f2

// A card always has the same details, and a number of its own.
data Sample { child: Child, surname: Surname, family: Family }

fn Sample.number(self) -> Int { 9 * Int(@child) + 3 * Int(@surname) + Int(@family) }

fn Sample.line(self, permission: Str) -> Text {
  family = if @family == :none_given { "" } else { @family.name }
  "{@number()},{@child.first_name},{@surname.name},{@child.born},{family},{permission}"
}

type Said = yes | no | withdrawn | no_by_number | withdrawn_by_number

// A withdrawal stops each card that a chain of shared surnames or references ties to it, with no
// thought for the order in which things came.
type Model { sent: Set<Sample> = Set(), withdrawn: Set<Sample> = Set(), known: Set<Sample> = Set() }

fn Model.stopped(self) -> Set<Sample> {
  var found = @withdrawn
  for _ in @sent {
    for card in @sent {
      if found.any(other => are_one_child(card, other)) { _ = found.add(card) }
    }
  }

  found
}

fn are_one_child(one: Sample, other: Sample) -> Bool {
  one.child == other.child
    and (one.surname == other.surname or (one.family == other.family and one.family != :none_given))
}

// Returns the line to send. A number alone is only enough once the desk has kept it.
fn Model.take_in(edit self, card: Sample, said: Said) -> Text {
  _ = @sent.add(card)
  is_withdrawal = said is :withdrawn | :withdrawn_by_number
  is_by_number = said is :no_by_number | :withdrawn_by_number and @known.has(card)
  if is_withdrawal { _ = @withdrawn.add(card) }
  if is_withdrawal or said == :yes { _ = @known.add(card) }
  permission = if is_withdrawal { "withdrawn" } else if said == :yes { "yes" } else { "no" }
  if is_by_number { "{card.number()},,,,,{permission}" } else { card.line(permission) }
}

type Run = List<(Sample, Said)> where it.size <= 5

fn check_against_model(runs: [Run]) {
  var desk = Desk.new(), model = Model {}
  for run in runs {
    var lines = List<Text>()
    for (card, said) in run { lines.push(model.take_in(card, said)) }
    _ = send(edit desk, lines.join("\n"))

    // No card of a withdrawn child is in use or can be put back, and nobody else is withdrawn.
    ruled_out = model.stopped()
    for card in model.sent {
      expect desk.inbox.usable_card(card.number()) is none or not ruled_out.has(card)
      var trial = copy desk.inbox
      notices = take_lines(edit trial, card.line("yes"))
      expect (notices.map(notice => notice.text()) == [stopped]) == ruled_out.has(card)
    }
  }
}

test "a withdrawal stops just its child's cards, whatever is sent and in whatever order" (
  runs: [Run; 3],
) {
  check_against_model(runs)
}

test "that holds when every card is for one child" (runs: [Run; 3]) {
  check_against_model(runs[..].map(run => {
    run.map(((card, said)) => (Sample { ..card, child: :mia }, said))
  }))
}
