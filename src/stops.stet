// Points out a child who's still in use after a line that was meant to stop them.
import time { Date }
import ./entries { Entry }
import ./inbox { Inbox }
import ./namesakes { Namesakes }
import ./notices { Notice }

// Returns a notice for each of these cards that's out of use while its child has another.
pub fn children_still_used(inbox: Inbox, numbers: [Int], today: Date) -> List<Notice> {
  claim every number in numbers {
    if inbox.used_instead_of(number, today) is some(other) {
      result.has(Notice(number, :still_used(other.number)))
    }
  }

  Set.of(numbers).filter_map(number => {
    other = try inbox.used_instead_of(number, today)
    Notice(number, :still_used(other.number))
  })
}

// Returns a notice for each line without a yes whose child has a card in use, unless that has been
// `told` already.
pub fn children_still_named(
  inbox: Inbox,
  namesakes: Namesakes,
  entries: [Entry],
  told: Set<Notice>,
  today: Date,
) -> List<Notice> {
  claim every entry in entries {
    if entry.permission != :yes
        and entry.form.birthday(today) returns named
        and inbox.card_for(named) is some(other) {
      result.has(Notice(entry.number, :still_named(other.number)))
        or told.has(Notice(entry.number, :still_used(other.number)))
    }
  }

  var notices = Set<Notice>()
  for at, entry in entries {
    invariant every done in entries[..at] {
      if done.permission != :yes
          and done.form.birthday(today) returns named
          and inbox.card_for(named) is some(other) {
        notices.has(Notice(done.number, :still_named(other.number)))
          or told.has(Notice(done.number, :still_used(other.number)))
      }
    }

    if entry.permission == :yes { continue }
    alias = entry.form.alias(today) else continue
    other = namesakes.card_in_use(inbox, alias) else continue
    if not told.has(Notice(entry.number, :still_used(other.number))) {
      _ = notices.add(Notice(entry.number, :still_named(other.number)))
    }
  }

  notices.keys()
}
