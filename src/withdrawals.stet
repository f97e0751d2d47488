// The whole course of a withdrawal, which rules out every card for a child's birthday, for good.
//
// 1. A `withdrawn` line rules out the birthday that its number is filed under, and the one that it
//    names (`take_line`).
// 2. That spreads to the child's other surnames, along any chain of family references (`spread`).
// 3. A later line may add a link to such a chain, even if its card isn't filed. So its alias is
//    kept, and the withdrawal spreads along that too (`keep_alias_and_spread`).
// 4. A later `yes` for the child (`covers`) isn't filed, and its number and surname are withdrawn
//    as well (`spread_to_later_card`).
// 5. The inbox saves the birthdays and the aliases. Each file of cards starts by spreading those
//    withdrawals again (`spread_saved`).
//
// A withdrawn card stays filed, but `Inbox.card_for` no longer returns it. That takes it out of the
// queue, and out of any script whose break is still to start.
import time { Date }
import ./cards { Alias, Birthday }
import ./entries { Entry }
import ./inbox { Inbox }
import ./namesakes { Description, Namesakes, describe }
import ./notices { Notice }

// Every birthday with one of these descriptions has been withdrawn.
pub type Withdrawals { followed: Set<Description> }

// This only rules out more birthdays in an older desk, whose withdrawals didn't spread.
pub fn Withdrawals.spread_saved(edit inbox: Inbox, namesakes: Namesakes) -> Withdrawals {
  claim inbox.only_adds_withdrawals(old inbox)

  var withdrawals = Withdrawals { followed: Set() }
  for birthday in inbox.withdrawn.keys() { withdrawals.spread(edit inbox, namesakes, birthday) }
  withdrawals
}

// Carries out a `withdrawn` line.
pub fn Withdrawals.take_line(
  edit self,
  edit inbox: Inbox,
  edit namesakes: Namesakes,
  entry: Entry,
  today: Date,
) -> Notice {
  claim inbox.only_adds_withdrawals(old inbox)
  claim if entry.form.birthday(today) returns named { inbox.withdrawn.has(named) }

  // The number is enough if the card is known, so the rest of the line may be blank.
  named = entry.form.alias(today)
  known = inbox.birthdays.get(entry.number)
  earlier_withdrawals = inbox.withdrawn.size
  if not rule_out(edit inbox, entry.number, named?.birthday) {
    return Notice(entry.number, :set_aside(:incomplete_withdrawal))
  }

  is_first_time = inbox.withdrawn.size > earlier_withdrawals
  on_card = if known is some(birthday) { inbox.aliases_of(birthday).keys() } else { [] }
  for alias in withdrawn_aliases(named, on_card, entry.form.family_code()) {
    @keep_alias_and_spread(edit inbox, edit namesakes, alias)
  }

  matches_card = [known, named?.birthday].any(
    each => each is some(birthday) and namesakes.has_filed(inbox, birthday)
  )
  Notice(entry.number, if matches_card { :withdrawn } else { :unmatched_withdrawal(is_first_time) })
}

// Rules out both the birthday that this number is filed under and the one `named` with it. Returns
// false if there's neither.
fn rule_out(edit inbox: Inbox, number: Int, named: Birthday?) -> Bool {
  claim inbox.only_adds_withdrawals(old inbox)
  claim if (old inbox).birthdays.get(number) is some(known) {
    result and inbox.withdrawn.has(known)
  }

  claim if named is some(birthday) { result and inbox.withdrawn.has(birthday) }

  known = (inbox.birthdays.get(number) else named) else return false
  inbox.tie_number(number, known)
  inbox.mark_withdrawn(known)
  if named is some(birthday) { inbox.mark_withdrawn(birthday) }
  true
}

// A withdrawal's line and the card that has its number can each supply the other's reference.
fn withdrawn_aliases(named: Alias?, on_card: [Alias], on_line: Text?) -> List<Alias> {
  var aliases = on_card.map(alias => Alias { ..alias, family: on_line else alias.family })
  if named is some(child) {
    aliases.append(aliases.map(alias => Alias { ..child, family: alias.family }))
    aliases.push(child)
  }

  aliases
}

// Rules out a birthday under every surname that its child has come with.
fn Withdrawals.spread(edit self, edit inbox: Inbox, namesakes: Namesakes, birthday: Birthday) {
  claim inbox.only_adds_withdrawals(old inbox)

  linked = namesakes.linked_to(inbox, birthday, edit @followed)
  for each in linked { inbox.mark_withdrawn(each) }
}

// Keeps the alias of a line that isn't filed. If that ties a withdrawn child to another surname,
// they're withdrawn under it too.
pub fn Withdrawals.keep_alias_and_spread(
  edit self,
  edit inbox: Inbox,
  edit namesakes: Namesakes,
  alias: Alias,
) {
  claim inbox.only_adds_withdrawals(old inbox)

  is_withdrawn = @covers(inbox, alias)
  if alias.family is none and not is_withdrawn { return }
  inbox.keep_alias(alias)
  namesakes.note_alias(alias)
  if is_withdrawn { @spread(edit inbox, namesakes, alias.birthday) }
}

// Returns true if this child's birthday has been withdrawn, under this surname or another.
pub fn Withdrawals.covers(self, inbox: Inbox, alias: Alias) -> Bool {
  inbox.withdrawn.has(alias.birthday)
    or (describe(alias) is some(described) and @followed.has(described))
}

// Withdraws the number and the alias of a card that came for a child who's already withdrawn.
pub fn Withdrawals.spread_to_later_card(
  edit self,
  edit inbox: Inbox,
  edit namesakes: Namesakes,
  number: Int,
  alias: Alias,
) {
  claim inbox.only_adds_withdrawals(old inbox)

  _ = rule_out(edit inbox, number, alias.birthday)
  @keep_alias_and_spread(edit inbox, edit namesakes, alias)
}
