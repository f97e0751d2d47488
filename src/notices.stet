// What a run tells the operator about a card, and in which words.
import time { Date }
import ./cards { Flaw }

pub data Notice { card: Int, kind: Kind }

// Each `other` is another card's number.
pub type Kind =
  | no_permission
  | permission_not_understood
  | withdrawn
  | unmatched_withdrawal(is_first_time: Bool)
  | wrong_number
  | set_aside(Reason)
  | repeats(other: Int)
  | looks_like(other: Int)
  | too_late(birthday: Date)
  | message_left_out
  | town_left_out
  | still_used(other: Int)
  | still_named(other: Int)

// Why a card was set aside.
pub type Reason =
  | flawed(Flaw)
  | number_taken
  | namesake(other: Int)
  | family_surname
  | incomplete_withdrawal

pub fn Notice.new(card: Int, kind: Kind) -> Notice { Notice { card, kind } }

// Returns the words that follow the card's number.
pub fn Notice.text(self) -> Text {
  match @kind {
    :no_permission => "isn't used: no permission is recorded"
    :permission_not_understood => "isn't used: permission has to be yes, no, withdrawn or blank"
    :withdrawn => "isn't used: permission for this birthday was withdrawn"
    :unmatched_withdrawal(_) => {
      "is withdrawn, but matches no card on file: check the name and date, or use its number"
    }
    :wrong_number => "has to be checked: {Reason.number_taken.text()}"
    :set_aside(reason) => "was set aside: {reason.text()}"
    :repeats(other) => "repeats card {other}, so only one of them is read"
    :looks_like(other) => "may be for the same child as card {other}"
    :too_late(birthday) => "came too late for the birthday on {birthday}"
    :message_left_out => "has a message that may reveal a surname, so the message is left out"
    :town_left_out => "has a town that can't be used, so the town is left out"
    :still_used(other) => "is stopped, but card {other} is still used for this child"
    :still_named(other) => {
      "has a line without permission, but card {other} is still used for the child that it names"
    }
  }
}

fn Reason.text(self) -> Text {
  match self {
    :flawed(flaw) => flaw.message
    :number_taken => "its number belongs to another child's card"
    :namesake(other) => "its family's card {other} has the same first name and birthday"
    :family_surname => "first_name includes a surname that was given for its family"
    :incomplete_withdrawal => {
      "the withdrawal needs a known card number, or first_name, surname and born"
    }
  }
}

// Returns true if the line has to be checked, and perhaps typed in again.
pub fn Notice.needs_fixing(self) -> Bool {
  match @kind {
    :permission_not_understood | :wrong_number | :set_aside(_) | :looks_like(_) => true

    // The card may be still to come, so this is only a flaw the first time that it's sent.
    :unmatched_withdrawal(is_first_time) => is_first_time
    :no_permission | :withdrawn | :repeats(_) | :too_late(_) => false
    :message_left_out | :town_left_out | :still_used(_) | :still_named(_) => false
  }
}

pub fn left_out(number: Int, loses_message: Bool, loses_town: Bool) -> List<Notice> {
  var notices = List<Notice>()
  if loses_message { notices.push(Notice(number, :message_left_out)) }
  if loses_town { notices.push(Notice(number, :town_left_out)) }
  notices
}

// A card's town is reported after its message, even if that's only caught later in the run.
pub fn towns_after_messages(take notices: List<Notice>) -> List<Notice> {
  var to_come =
    Set.of(notices.filter(each => each.kind == :message_left_out).map(each => each.card))
  var ordered = List<Notice>(), waiting = Map<Int, Notice>()
  for notice in take notices {
    number = notice.card
    if notice.kind == :town_left_out and to_come.has(number) {
      waiting[number] = notice
    } else if notice.kind == :message_left_out and to_come.swap_remove(number) {
      ordered.push(notice)
      if waiting.swap_remove(number) is some(for_town) { ordered.push(for_town) }
    } else {
      ordered.push(notice)
    }
  }

  ordered
}
