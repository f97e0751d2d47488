// Remembers the surnames that the desk has been told, so that one child's card can't give away
// another's. They're kept only as hashes.
import json { Json }
import ./cards { Card }
import ./names

pub type Surnames { everyone: Hashed = Hashed {}, by_family: Map<Text, Hashed> = Map() }

// The parts of some surnames. Their sizes say which stretches of a text are worth hashing.
type Hashed { sizes: List<Int> = [], codes: Set<Text> = Set() }

pub Surnames is Json
pub Hashed is Json

pub fn Surnames.new() -> Surnames { Surnames {} }

pub fn Surnames.add(edit self, surname: Str, family: Text?) {
  parts = names.surname_parts(surname)
  @everyone.add(parts)
  if family is some(code) { @by_family.get_or_insert(code, Hashed {}).add(parts) }
}

pub fn Surnames.clears(self, card: Card) -> Bool {
  not @is_in_first_name(card) and not @is_in_message(card)
}

// Returns as much of the card as may be read.
pub fn Surnames.readable(self, card: Card) -> Card? {
  if @is_in_first_name(card) { return none }
  if @is_in_message(card) { card.without_message() } else { card }
}

// Only the family's surnames count here, since many first names are also some stranger's surname.
pub fn Surnames.is_in_first_name(self, card: Card) -> Bool {
  known = @of_family(card.family) else return false
  known.has_any(size => names.spellings_in_first_name(card.first_name, size))
}

// The family's surnames are looked for as strictly as the child's own, and others as whole words.
fn Surnames.is_in_message(self, card: Card) -> Bool {
  if card.message.is_empty() { return false }
  if names.unexplained_words(card.message, card.first_name).any(word => @everyone.has(word)) {
    return true
  }

  known = @of_family(card.family) else return false
  spoken = names.word_keys(card.message)
  known.has_any(size => names.spellings_in_message(spoken, size))
}

fn Surnames.of_family(self, family: Text?) -> read Hashed? { @by_family.get(try family) }

fn Hashed.add(edit self, parts: [Text]) {
  for part in parts {
    @sizes.push_unique(part.size)
    _ = @codes.add(names.hash(part))
  }
}

fn Hashed.has(self, part: Str) -> Bool { @sizes.has(part.size) and @codes.has(names.hash(part)) }

fn Hashed.has_any(self, spellings: fn(Int) -> List<Text>) -> Bool {
  @sizes.any(size => spellings(size).any(spelling => @has(spelling)))
}
