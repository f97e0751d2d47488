// Spots a child under another surname, so that they aren't greeted twice or after a withdrawal. Two
// children in one family don't share both a first name and a birthday.
import ./cards { Alias, Birthday, Card }
import ./inbox { Inbox }

// What has come under each description. Some cards may have changed since.
pub type Namesakes {
  numbers: Map<Description, List<Int>> = Map(),  // These are just of filed cards.
  birthdays: Map<Description, Set<Birthday>> = Map(),
}

pub data Description { family: Text, name_and_date: Text }

pub fn Namesakes.of(inbox: Inbox) -> Namesakes {
  var namesakes = Namesakes {}
  for _, filed in inbox.permitted {
    for card in filed { namesakes.note(card) }
  }

  for _, aliases in inbox.unfiled {
    for alias in aliases { namesakes.note_alias(alias) }
  }

  namesakes
}

pub fn Namesakes.note(edit self, filed: Card) {
  if filed.family is none { return }
  alias = filed.alias()
  @note_alias(alias)
  if describe(alias) is some(described) {
    @numbers.get_or_insert(described, []).push_unique(filed.number)
  }
}

pub fn Namesakes.note_alias(edit self, alias: Alias) {
  if describe(alias) is some(described) {
    _ = @birthdays.get_or_insert(described, Set()).add(alias.birthday)
  }
}

// Returns true if a card is filed for this birthday, under any of its child's surnames.
pub fn Namesakes.has_filed(self, inbox: Inbox, birthday: Birthday) -> Bool {
  var followed = Set<Description>()
  inbox.has_filed(birthday)
    or @linked_to(inbox, birthday, edit followed).any(each => inbox.has_filed(each))
}

// Returns the birthdays that a chain of descriptions ties to the first, including that one. It
// doesn't go through a description that has been followed before.
pub fn Namesakes.linked_to(
  self,
  inbox: Inbox,
  first: Birthday,
  edit followed: Set<Description>,
) -> Set<Birthday> {
  var reached = Set<Birthday>(), pending: List<Birthday> = [first]
  while pending.pop() is some(birthday) {
    if not reached.add(birthday) { continue }
    for alias in inbox.aliases_of(birthday) {
      described = describe(alias) else continue
      if not followed.add(described) { continue }
      for other in @birthdays[described] {
        if inbox.has_alias(Alias { ..alias, birthday: other }) { pending.push(other) }
      }
    }
  }

  reached
}

// Returns the card that's read for this child, under this surname or else their family's other.
pub fn Namesakes.card_in_use(self, inbox: Inbox, alias: Alias) -> Card? {
  claim if inbox.card_for(alias.birthday) is some(card) { result == card }

  inbox.card_for(alias.birthday) else inbox.card_for((try @find(inbox, alias)).birthday)
}

// Returns a filed card that seems to be for this child, but is taken for another.
pub fn Namesakes.find(self, inbox: Inbox, alias: Alias, apart_from: Int? = none) -> Card? {
  for number in try @numbers.get(try describe(alias)) {
    other = inbox.card_numbered(number) else continue
    if apart_from == number or other.family != alias.family { continue }
    if other.birthday.child != alias.birthday.child { return other }
  }

  none
}

pub fn describe(alias: Alias) -> Description? {
  Description { family: try alias.family, name_and_date: alias.name_and_date }
}
