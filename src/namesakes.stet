// Spots a second card for a child under another surname. Two children in one family don't share
// both a first name and a birthday.
import time { Date }
import ./cards { Card }
import ./inbox { Inbox }
import ./names

// The numbers of the cards that were filed under each description. Some may have changed since.
pub type Namesakes { numbers: Map<Description, List<Int>> }

data Description { family: Text, first_name: Text, date: Date }

pub fn Namesakes.of(inbox: Inbox) -> Namesakes {
  var namesakes = Namesakes { numbers: Map() }
  for _, filed in inbox.permitted {
    for card in filed { namesakes.note(card) }
  }

  namesakes
}

pub fn Namesakes.note(edit self, filed: Card) {
  if describe(filed) is some(described) {
    @numbers.get_or_insert(described, []).push_unique(filed.number)
  }
}

// Returns a filed card that seems to be for this child, but is taken for another.
pub fn Namesakes.find(self, inbox: Inbox, card: Card) -> Card? {
  // A line from an old file stays with the birthday that its number was filed under.
  birthday = inbox.birthdays.get(card.number) else card.birthday
  for number in try @numbers.get(try describe(Card { ..card, birthday })) {
    other = inbox.card_numbered(number) else continue
    if number == card.number or other.family != card.family { continue }
    if other.birthday.child != card.birthday.child { return other }
  }

  none
}

fn describe(card: Card) -> Description? {
  Description { family: try card.family, first_name: names.key(card.first_name), date: card.date() }
}
