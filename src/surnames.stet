// Remembers the surnames that the desk has been told, so that one child's card can't give away
// another's. They're kept only as hashes.
import json { Json }
import ./cards { Card }
import ./names
import ./identity

pub type Surnames {
  everyone: Hashed = Hashed {},
  by_family: Map<Text, Hashed> = Map(),
  // A family's other spellings, which only count in a message.
  respelled: Map<Text, Hashed> = Map(),
}

// The parts of some surnames. Their sizes say which stretches of a text are worth hashing.
type Hashed { sizes: List<Int> = [], codes: Set<Text> = Set() }

pub Surnames is Json
pub Hashed is Json

pub fn Surnames.new() -> Surnames { Surnames {} }

pub spec fn Surnames.knows(self, surname: Str, family: Text?) -> Bool {
  opaque

  family is some(code)
    and @by_family.get(code) is some(known)
    and every part in names.surname_parts(surname) { known.has(part) }
}

pub fn Surnames.add(edit self, surname: Str, family: Text?) {
  claim family is none or @knows(surname, family)
  claim every other: Text, code: Text? {
    if (old self).knows(other, code) { @knows(other, code) }
  }

  parts = names.surname_parts(surname)
  @everyone.add(parts)
  code = family else return
  @by_family.get_or_insert(code, Hashed {}).add(parts)

  respelled = names.respelled_parts(surname)
  if not respelled.is_empty() { @respelled.get_or_insert(code, Hashed {}).add(respelled) }
}

pub fn Surnames.clears(self, card: Card) -> Bool {
  claim every surname: Text {
    if result and @knows(surname, card.family) { not card.reveals(surname) }
  }

  not @is_in_first_name(card) and not @is_in_town(card) and not @is_in_message(card)
}

// Returns as much of the card as may be read.
pub fn Surnames.readable(self, card: Card) -> Card? {
  claim if result is some(kept) { @clears(kept) and kept.is_version_of(card) }

  // No town or message costs a child their card.
  claim (result is none) == @is_in_first_name(card.without_town().without_message())

  if @is_in_first_name(card) { return none }
  rest = if @is_in_town(card) { card.without_town() } else { card }
  if @is_in_message(card) { rest.without_message() } else { rest }
}

// Only the family's surnames count here, since many first names are also some stranger's surname.
pub fn Surnames.is_in_first_name(self, card: Card) -> Bool {
  claim every surname: Text {
    if @knows(surname, card.family)
        and names.is_named_in(card.first_name, surname, card.is_checked) {
      result
    }
  }

  known = @of_family(card.family) else return false
  known.is_in_name_or_town(card.first_name, card.is_checked)
}

// A town is screened as a first name is, since many towns are some stranger's surname too.
fn Surnames.is_in_town(self, card: Card) -> Bool {
  if card.town.is_empty() { return false }
  known = @of_family(card.family) else return false
  known.is_in_name_or_town(card.town, card.is_checked)
}

// The family's surnames are looked for as strictly as the child's own, and others as whole words
// unless a person has checked the card.
fn Surnames.is_in_message(self, card: Card) -> Bool {
  claim every surname: Text {
    if @knows(surname, card.family) and names.mentions(card.message, surname) { result }
  }

  if card.message.is_empty() { return false }
  if not card.is_checked
      and names.unexplained_words(card.message, card.first_name).any(word => @everyone.has(word)) {
    return true
  }

  family = card.family else return false
  spoken = names.word_keys(card.message)
  (@by_family.get(family) is some(known) and known.is_in_message(spoken))
    or (@respelled.get(family) is some(others) and others.is_in_message(spoken))
}

fn Surnames.of_family(self, family: Text?) -> read Hashed? { @by_family.get(try family) }

fn Hashed.add(edit self, parts: [Text]) {
  claim every part in parts { @has(part) }
  claim every part: Text {
    if (old self).has(part) { @has(part) }
  }

  for part in parts {
    @sizes.push_unique(part.size)
    _ = @codes.add(identity.hash(part))
  }
}

fn Hashed.has(self, part: Str) -> Bool { @sizes.has(part.size) and @codes.has(identity.hash(part)) }

fn Hashed.is_in_name_or_town(self, first_name: Str, is_checked: Bool) -> Bool {
  claim every part: Text {
    if @has(part) and names.is_among(names.word_keys(first_name), part, is_checked) { result }
  }

  @sizes.any(size => @has_any(names.spellings_in_name_or_town(first_name, size, is_checked)))
}

fn Hashed.is_in_message(self, spoken: [Text]) -> Bool {
  claim every part: Text {
    if @has(part) and names.says(spoken, part) { result }
  }

  @sizes.any(size => @has_any(names.spellings_in_message(spoken, size)))
}

fn Hashed.has_any(self, spellings: [Text]) -> Bool { spellings.any(spelling => @has(spelling)) }
