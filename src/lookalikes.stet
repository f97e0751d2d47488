// Spots a card that may be for the same child as another, where only a person can tell.
import time { Date }
import ./cards { Card }
import ./inbox { Inbox }
import ./identity

// The numbers of the cards that were filed with each likeness, lowest first. Some may have been
// stopped or corrected since.
pub type Lookalikes { numbers: Map<Likeness, List<Int>> }

data Likeness { born: Date, year: time.Year, name: Name }
type Name = first_name(key: Text) | surname(code: Text)

pub fn Lookalikes.of(inbox: Inbox) -> Lookalikes {
  var lookalikes = Lookalikes { numbers: Map() }
  for _, filed in inbox.permitted {
    for card in filed { lookalikes.note(card) }
  }

  lookalikes
}

pub fn Lookalikes.note(edit self, filed: Card) {
  for likeness in take likenesses(filed) {
    edit numbers = @numbers.get_or_insert(likeness, [])
    at = numbers.partition_point(number => number < filed.number)
    if numbers.get(at) != filed.number { numbers.insert(at, filed.number) }
  }
}

// Returns the lowest number of another usable card that's like this filed one, outside its family.
pub fn Lookalikes.find(edit self, inbox: Inbox, filed_number: Int) -> Int? {
  card = try inbox.card_numbered(filed_number)
  var found = List<Int>()
  for likeness in likenesses(card) {
    edit numbers = @numbers.get(likeness) else continue
    if first_outside_family(edit numbers, inbox, card) is some(number) { found.push(number) }
  }

  found.min()
}

// Drops the numbers that are out of date as it meets them, so that no later card has to pass them.
fn first_outside_family(edit numbers: List<Int>, inbox: Inbox, card: Card) -> Int? {
  var at = 0
  while at < numbers.size {
    if inbox.usable_card(numbers[at]) is some(other) and other.born == card.born {
      is_sibling = card.family is not none and other.family == card.family
      if other.number != card.number and not is_sibling { return other.number }
      at += 1
    } else {
      _ = numbers.remove(at)
    }
  }

  none
}

fn likenesses(card: Card) -> List<Likeness> {
  var known: List<Name> = [:first_name(identity.key(card.first_name))]
  if card.surname_code is some(code) { known.push(:surname(code)) }
  known.map(name => Likeness { born: card.born, year: card.birthday.year, name })
}
