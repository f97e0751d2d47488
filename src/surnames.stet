// Remembers the surnames that the desk has been told, so that one child's card can't give away
// another's. They're kept only as hashes.
import json { Json }
import ./cards { Card }
import ./names

pub type Surnames { by_family: Map<Text, Hashed> = Map() }

// The parts of some surnames. Their sizes say which stretches of a text are worth hashing.
type Hashed { sizes: List<Int> = [], codes: Set<Text> = Set() }

pub Surnames is Json
pub Hashed is Json

pub fn Surnames.new() -> Surnames { Surnames {} }

pub fn Surnames.add(edit self, surname: Str, family: Text?) {
  if family is some(code) { @by_family.get_or_insert(code, Hashed {}).add(surname) }
}

pub fn Surnames.clears(self, card: Card) -> Bool {
  not @is_in_first_name(card) and not @is_in_message(card)
}

// Returns as much of the card as may be read.
pub fn Surnames.readable(self, card: Card) -> Card? {
  if @is_in_first_name(card) { return none }
  if @is_in_message(card) { card.without_message() } else { card }
}

// These two screen a card for its family's surnames, as strictly as for the child's own.
pub fn Surnames.is_in_first_name(self, card: Card) -> Bool {
  known = @of_family(card.family) else return false
  known.has_any(size => names.spellings_in_first_name(card.first_name, size))
}

fn Surnames.is_in_message(self, card: Card) -> Bool {
  if card.message.is_empty() { return false }
  known = @of_family(card.family) else return false
  spoken = names.word_keys(card.message)
  known.has_any(size => names.spellings_in_message(spoken, size))
}

fn Surnames.of_family(self, family: Text?) -> read Hashed? { @by_family.get(try family) }

fn Hashed.add(edit self, surname: Str) {
  for part in names.surname_parts(surname) {
    @sizes.push_unique(part.size)
    _ = @codes.add(names.hash(part))
  }
}

fn Hashed.has_any(self, spellings: fn(Int) -> List<Text>) -> Bool {
  @sizes.any(size => spellings(size).any(spelling => @codes.has(names.hash(spelling))))
}
