// Holds the cards that have a parent's permission, and chooses one for each birthday.
import json { Json }
import ./cards { Birthday, Card }

pub type Inbox {
  pub readonly permitted: Map<Birthday, List<Card>> = Map(),
  pub readonly withdrawn: Set<Birthday> = Set(),

  // A card's number stays with one birthday, so a corrected card can't earn a second greeting.
  pub readonly birthdays: Map<Int, Birthday> = Map(),
}
  claim every birthday, filed in @permitted {
    every card in filed {
      card.birthday == birthday and @birthdays.get(card.number) == birthday
    }
  }

  // A parent's withdrawal is never forgotten.
  claim every method {
    every birthday in (old self).withdrawn { @withdrawn.has(birthday) }
  }

pub Inbox is Json

pub type Receipt = added | repeats(other: Int) | unchanged | corrected | withdrawn | number_taken

pub fn Inbox.new() -> Inbox { Inbox {} }

// Returns the card to read. Any others for this birthday are repeats.
pub fn Inbox.card_for(self, birthday: Birthday) -> Card? {
  claim if result is some(card) { @allows(card) and card.birthday == birthday }
  claim if result is none {
    @withdrawn.has(birthday) or not @permitted.has(birthday) or @permitted[birthday].is_empty()
  }

  if @withdrawn.has(birthday) { return none }
  filed = try @permitted.get(birthday)
  filed.min_by(card => card.number)
}

pub spec fn Inbox.allows(self, card: Card) -> Bool {
  not @withdrawn.has(card.birthday)
    and @permitted.get(card.birthday) is some(filed)
    and filed.has(card)
}

// Files a card that has permission. It replaces an earlier version with the same number.
pub fn Inbox.add(edit self, take card: Card) -> Receipt {
  if @birthdays.get(card.number) is some(known) {
    if known.child != card.birthday.child or known.year <= card.born.year { return :number_taken }

    // An old file may be read again when the next birthday has become the nearest.
    card.birthday = known
  }

  @birthdays[card.number] = card.birthday
  if @withdrawn.has(card.birthday) { return :withdrawn }

  edit filed = @permitted.get_or_insert(card.birthday, [])
  if filed.find_where(other => other.number == card.number) is some(at) {
    return if replace(edit filed[at], card) == card { :unchanged } else { :corrected }
  }

  filed.push(card)
  if filed.size == 1 { :added } else { :repeats(filed[0].number) }
}

// Stops using one card, until it comes again with permission.
pub fn Inbox.remove(edit self, number: Int) {
  claim every card: Card {
    @allows(card) == ((old self).allows(card) and card.number != number)
  }

  birthday = @birthdays.get(number) else return
  edit filed = @permitted.get(birthday) else return
  filed.retain(card => card.number != number)
}

// Rules out every card for a birthday, including those that come later. That's both the birthday
// that this number is filed under and the one `named` with it. Returns false if there's neither.
pub fn Inbox.withdraw(edit self, number: Int, named: Birthday?) -> Bool {
  claim if (old self).birthdays.get(number) is some(known) { result and @withdrawn.has(known) }
  claim if named is some(birthday) { result and @withdrawn.has(birthday) }

  known = (@birthdays.get(number) else named) else return false
  @birthdays[number] = known
  _ = @withdrawn.add(known)
  if named is some(birthday) { _ = @withdrawn.add(birthday) }
  true
}
