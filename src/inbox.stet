// Holds the cards that have a parent's permission, and chooses one for each birthday.
import json { Json }
import time { Date }
import ./cards { Alias, Birthday, Card, are_for_distinct_birthdays }
import ./surnames { Surnames }

pub type Inbox {
  pub readonly permitted: Map<Birthday, List<Card>> = Map(),
  pub readonly withdrawn: Set<Birthday> = Set(),

  // A card's number stays with one birthday, so a corrected card can't earn a second greeting.
  pub readonly birthdays: Map<Int, Birthday> = Map(),

  pub readonly surnames: Surnames = Surnames.new(),

  // Those of these numbers whose card can't be used until it's typed in again.
  pub readonly set_aside: Set<Int> = Set(),

  // Those of these numbers that `hold_number` took, and whose card has still never been filed.
  held: Set<Int> = Set(),

  // The aliases of cards that are no longer filed or never were, for a withdrawal to follow.
  pub readonly unfiled: Map<Birthday, Set<Alias>> = Map(),
}
  claim every birthday, filed in @permitted {
    every card in filed {
      card.birthday == birthday and @birthdays.get(card.number) == birthday
    }
  }

  // A parent's withdrawal is never forgotten.
  claim every method {
    every birthday in (old self).withdrawn { @withdrawn.has(birthday) }
  }

pub Inbox is Json

pub type Receipt = added | repeats(other: Int) | unchanged | corrected

pub fn Inbox.new() -> Inbox { Inbox {} }

// Returns the card to read. Any others for this birthday are repeats.
pub fn Inbox.card_for(self, birthday: Birthday) -> Card? {
  claim if result is some(card) { @allows(card) and card.birthday == birthday }
  claim if result is none {
    @withdrawn.has(birthday) or not @permitted.has(birthday) or @permitted[birthday].is_empty()
  }

  // Removing repeats never parts a child from their family.
  claim every card: Card {
    if @allows(card) and card.birthday == birthday and card.family is not none {
      result is some(chosen) and chosen.family is not none
    }
  }

  if @withdrawn.has(birthday) { return none }
  filed = try @permitted.get(birthday)
  filed.min_by(card => (card.family is none, card.number))
}

// Returns the card to read for each of these birthdays that has one.
pub fn Inbox.cards_for(self, birthdays: [Birthday]) -> List<Card> {
  claim every card in result { @allows(card) }
  claim result.map(card => card.birthday)
    == birthdays.filter(birthday => @card_for(birthday) is not none)
  claim if birthdays.all_distinct(birthday => birthday) { are_for_distinct_birthdays(result) }

  birthdays.filter_map(birthday => @card_for(birthday))
}

pub spec fn Inbox.allows(self, card: Card) -> Bool {
  not @withdrawn.has(card.birthday)
    and @permitted.get(card.birthday) is some(filed)
    and filed.has(card)
}

// Returns the version of a card that's filed with permission.
pub fn Inbox.card_numbered(self, number: Int) -> Card? {
  filed = try @permitted.get(try @birthdays.get(number))
  filed.first_where(card => card.number == number)
}

// The same, unless its birthday has been withdrawn.
pub fn Inbox.usable_card(self, number: Int) -> Card? {
  card = try @card_numbered(number)
  if @withdrawn.has(card.birthday) { none } else { card }
}

// Returns true if a card with this number would be filed for the first time.
pub fn Inbox.is_new(self, number: Int) -> Bool { not @birthdays.has(number) or @held.has(number) }

// If this number's card is out of use, returns the one that's read for its child. That's for the
// same birthday, or else for one that can still be greeted.
pub fn Inbox.used_instead_of(self, number: Int, today: Date) -> Card? {
  claim if result is some(other) {
    @allows(other) and @birthdays.get(number)?.child == other.birthday.child
  }

  // A card that's out of use never hides another for the same birthday.
  claim every other: Card {
    if @allows(other) and @birthdays.get(number) == other.birthday {
      result is not none or any own: Card { @allows(own) and own.number == number }
    }
  }

  birthday = try @birthdays.get(number)
  if @usable_card(number) is not none { return none }
  if @card_for(birthday) is some(other) { return other }
  for year in cards.years_around(today) {
    other = @card_for(Birthday { ..birthday, year }) else continue
    if not other.is_too_late(today) { return other }
  }

  none
}

// Returns true if a card with permission is filed for this birthday, even if it's been withdrawn.
pub fn Inbox.has_filed(self, birthday: Birthday) -> Bool {
  @permitted.get(birthday) is some(filed) and not filed.is_empty()
}

// Returns the aliases that this birthday's cards have, whether they're filed or not.
pub fn Inbox.aliases_of(self, birthday: Birthday) -> Set<Alias> {
  var aliases = Set<Alias>()
  if @permitted.get(birthday) is some(filed) { aliases.extend(filed.map(card => card.alias())) }
  if @unfiled.get(birthday) is some(kept) { aliases.add_all(kept) }
  aliases
}

pub fn Inbox.has_alias(self, alias: Alias) -> Bool {
  (@unfiled.get(alias.birthday) is some(kept) and kept.has(alias))
    or (@permitted.get(alias.birthday) is some(filed)
      and filed.any(card => card.family == alias.family and card.alias() == alias))
}

pub fn Inbox.keep_alias(edit self, alias: Alias) {
  _ = @unfiled.get_or_insert(alias.birthday, Set()).add(alias)
}

// Returns true if the card's number belongs to another child's card.
pub fn Inbox.is_taken(self, card: Card) -> Bool {
  @birthdays.get(card.number) is some(known)
    and (known.child != card.birthday.child or known.year <= card.born.year)
}

// Returns false if the card's number is another child's, or its birthday has been withdrawn.
pub fn Inbox.can_file(self, card: Card) -> Bool {
  not @is_taken(card) and not @withdrawn.has(@birthdays.get(card.number) else card.birthday)
}

// Whether the card is allowed, or would be with the town or message that was taken off it.
pub spec fn Inbox.allows_version_of(self, card: Card) -> Bool {
  any whole: Card { @allows(whole) and card.is_version_of(whole) }
}

// Whether this has the cards and surnames of `before`, and all of its withdrawals.
pub spec fn Inbox.only_adds_withdrawals(self, before: Inbox) -> Bool {
  identical(@permitted, before.permitted)
    and identical(@surnames, before.surnames)
    and every birthday in before.withdrawn { @withdrawn.has(birthday) }
}

pub spec fn Inbox.hides_family_surnames(self) -> Bool {
  every card: Card, surname: Text {
    if @allows(card) and @surnames.knows(surname, card.family) { not card.reveals(surname) }
  }
}

// Files a card that has permission. It replaces an earlier version with the same number.
pub fn Inbox.add(edit self, take card: Card) -> Receipt {
  proved require @can_file(card)
  claim every other: Card {
    if @allows(other) {
      (old self).allows(other) or other == Card { ..old card, birthday: other.birthday }
    }
  }

  // An old file may be read again when the next birthday has become the nearest.
  if @birthdays.get(card.number) is some(known) { card.birthday = known }

  @birthdays[card.number] = card.birthday
  _ = @set_aside.swap_remove(card.number)
  _ = @held.swap_remove(card.number)

  edit filed = @permitted.get_or_insert(card.birthday, [])
  if filed.find_where(other => other.number == card.number) is some(at) {
    // An older desk's card isn't corrected just because it gains a surname's code.
    earlier = Card { ..replace(edit filed[at], card), surname_code: card.surname_code }

    // A correction that just leaves out the reference mustn't hide the child from a withdrawal.
    if card.family is none and earlier.family is not none { @keep_alias(earlier.alias()) }
    return if earlier == card { :unchanged } else { :corrected }
  }

  filed.push(card)
  if filed.size == 1 { :added } else { :repeats(filed[0].number) }
}

// Stops using one card, until it comes again with permission.
pub fn Inbox.remove(edit self, number: Int) {
  claim every card: Card {
    @allows(card) == ((old self).allows(card) and card.number != number)
  }

  if @card_numbered(number) is some(card) { @keep_alias(card.alias()) }
  _ = @set_aside.swap_remove(number)
  birthday = @birthdays.get(number) else return
  edit filed = @permitted.get(birthday) else return
  filed.retain(card => card.number != number)
}

// Stops using one card, until it comes again with a first name that can be read.
pub fn Inbox.put_aside(edit self, number: Int) {
  @remove(number)
  _ = @set_aside.add(number)
}

// Ties a new number to a birthday though its card isn't filed. So its line can't become a card for
// next year, and a withdrawal under that number covers this birthday.
pub fn Inbox.tie_number(edit self, number: Int, birthday: Birthday) {
  if not @birthdays.has(number) { @birthdays[number] = birthday }
}

// The same, for a card that's set aside and may still be filed.
pub fn Inbox.hold_number(edit self, number: Int, birthday: Birthday) {
  if @birthdays.has(number) { return }
  @tie_number(number, birthday)
  _ = @set_aside.add(number)
  _ = @held.add(number)
}

// Notes a surname for `screen` to look for.
pub fn Inbox.learn_surname(edit self, surname: Str, family: Text?) {
  claim family is none or @surnames.knows(surname, family)
  claim every other: Text, code: Text? {
    if (old self).surnames.knows(other, code) { @surnames.knows(other, code) }
  }

  @surnames.add(surname, family)
}

// Sets aside each card whose first name has a known surname, and withholds each town or message
// that has one. Returns those cards as they were.
pub fn Inbox.screen(edit self) -> List<Card> {
  claim every card: Card {
    if @allows(card) { (old self).allows_version_of(card) }
  }

  claim @hides_family_surnames()
  claim identical(@surnames, (old self).surnames) and identical(@withdrawn, (old self).withdrawn)

  // Any other card is left as it was.
  claim every card: Card {
    if (old self).allows(card) and @surnames.clears(card) { @allows(card) }
  }

  var caught = List<Card>()
  for _, edit filed in @permitted {
    if filed.all(card => @surnames.clears(card)) { continue }
    caught.append(filed.filter(card => not @surnames.clears(card)))
    filed = filed.filter_map(card => @surnames.readable(card))
  }

  for card in caught {
    if not @surnames.is_in_first_name(card) { continue }
    _ = @set_aside.add(card.number)
    @keep_alias(card.alias())
  }

  // The proof needs a long search without this step, which names the card that each one was.
  prove every card: Card {
    if @allows(card) { (old self).allows_version_of(card) }
  } by {
    if (old self).permitted.get(card.birthday) is some(before) {
      prove any whole in before { card.is_version_of(whole) }
      if before.first_where(whole => card.is_version_of(whole)) is some(was) {
        prove (old self).allows(was)
      }
    }
  }

  caught
}

// Rules out every card for a birthday, including those that come later. withdrawals.stet decides
// which birthdays those are.
pub fn Inbox.mark_withdrawn(edit self, birthday: Birthday) { _ = @withdrawn.add(birthday) }
