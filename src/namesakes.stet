// Spots a child under another surname, so that they aren't greeted twice or after a withdrawal. Two
// children in one family don't share both a first name and a birthday.
import ./cards { Alias, Birthday, Card }
import ./inbox { Inbox }

// What has come under each description. Some cards may have changed since.
pub type Namesakes {
  numbers: Map<Description, List<Int>> = Map(),  // These are just of filed cards.
  birthdays: Map<Description, Set<Birthday>> = Map(),
  withdrawn: Set<Description> = Set(),  // Every birthday with one of these has been withdrawn.
}

data Description { family: Text, name_and_date: Text }

// What stops a card with a yes from being filed.
pub type Obstacle = withdrawn(Alias) | namesake(Card) | number_taken

// This also follows up the inbox's withdrawals, which an older desk hasn't done.
pub fn Namesakes.of(edit inbox: Inbox) -> Namesakes {
  claim inbox.only_adds_withdrawals(old inbox)

  var namesakes = Namesakes {}
  for _, filed in inbox.permitted {
    for card in filed { namesakes.note(card) }
  }

  for _, aliases in inbox.unfiled {
    for alias in aliases { namesakes.note_alias(alias) }
  }

  for birthday in inbox.withdrawn.keys() { namesakes.withdraw(edit inbox, birthday) }
  namesakes
}

pub fn Namesakes.note(edit self, filed: Card) {
  if filed.family is none { return }
  alias = filed.alias()
  @note_alias(alias)
  if describe(alias) is some(described) {
    @numbers.get_or_insert(described, []).push_unique(filed.number)
  }
}

fn Namesakes.note_alias(edit self, alias: Alias) {
  if describe(alias) is some(described) {
    _ = @birthdays.get_or_insert(described, Set()).add(alias.birthday)
  }
}

// Keeps the alias of a line that isn't filed. If that ties a withdrawn child to another surname,
// they're withdrawn under it too.
pub fn Namesakes.keep(edit self, edit inbox: Inbox, alias: Alias) {
  claim inbox.only_adds_withdrawals(old inbox)

  is_withdrawn = @is_withdrawn(inbox, alias)
  if alias.family is none and not is_withdrawn { return }
  inbox.keep_alias(alias)
  @note_alias(alias)
  if is_withdrawn { @withdraw(edit inbox, alias.birthday) }
}

// Withdraws a birthday under every surname that its child has come with.
fn Namesakes.withdraw(edit self, edit inbox: Inbox, birthday: Birthday) {
  claim inbox.only_adds_withdrawals(old inbox)

  inbox.withdraw_all(reach(@birthdays, inbox, birthday, edit @withdrawn))
}

// Returns true if a card is filed for this birthday, under any of its child's surnames.
pub fn Namesakes.has_filed(self, inbox: Inbox, birthday: Birthday) -> Bool {
  var followed = Set<Description>()
  inbox.has_filed(birthday)
    or reach(@birthdays, inbox, birthday, edit followed).any(each => inbox.has_filed(each))
}

// Returns the birthdays that a chain of descriptions ties to the first, including that one. It
// doesn't go through a description that has been followed before.
fn reach(
  birthdays: Map<Description, Set<Birthday>>,
  inbox: Inbox,
  first: Birthday,
  edit followed: Set<Description>,
) -> Set<Birthday> {
  var reached = Set<Birthday>(), pending: List<Birthday> = [first]
  while pending.pop() is some(birthday) {
    if not reached.add(birthday) { continue }
    for alias in inbox.aliases_of(birthday) {
      described = describe(alias) else continue
      if not followed.add(described) { continue }
      for other in birthdays[described] {
        if inbox.has_alias(Alias { ..alias, birthday: other }) { pending.push(other) }
      }
    }
  }

  reached
}

pub fn Namesakes.obstacle(self, inbox: Inbox, card: Card) -> Obstacle? {
  // A line from an old file stays with the year that its number was filed under.
  numbered = inbox.birthdays.get(card.number) else card.birthday
  alias = Card { ..card, birthday: Birthday { ..card.birthday, year: numbered.year } }.alias()
  if not @is_withdrawn(inbox, alias) {
    if @find(inbox, alias, apart_from: card.number) is some(other) { return :namesake(other) }
    return if inbox.is_taken(card) { :number_taken } else { none }
  }

  // The number may be this child's under another surname.
  is_own_number = not inbox.is_taken(card)
    or (card.family is not none and inbox.has_alias(Alias { ..alias, birthday: numbered }))
  if is_own_number { :withdrawn(alias) } else { :number_taken }
}

fn Namesakes.is_withdrawn(self, inbox: Inbox, alias: Alias) -> Bool {
  inbox.withdrawn.has(alias.birthday)
    or (describe(alias) is some(described) and @withdrawn.has(described))
}

// Returns the card that's read for this child, under this surname or else their family's other.
pub fn Namesakes.card_in_use(self, inbox: Inbox, alias: Alias) -> Card? {
  claim if inbox.card_for(alias.birthday) is some(card) { result == card }

  inbox.card_for(alias.birthday) else inbox.card_for((try @find(inbox, alias)).birthday)
}

// Returns a filed card that seems to be for this child, but is taken for another.
fn Namesakes.find(self, inbox: Inbox, alias: Alias, apart_from: Int? = none) -> Card? {
  for number in try @numbers.get(try describe(alias)) {
    other = inbox.card_numbered(number) else continue
    if apart_from == number or other.family != alias.family { continue }
    if other.birthday.child != alias.birthday.child { return other }
  }

  none
}

fn describe(alias: Alias) -> Description? {
  Description { family: try alias.family, name_and_date: alias.name_and_date }
}
