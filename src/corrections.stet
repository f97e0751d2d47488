// Decides how much of a filed card is still read, once a correction to it has been refused.
import ./entries { Entry }
import ./inbox { Inbox }
import ./names
import ./cards { Card }

// What a refused correction costs the card's earlier version.
pub type Loss = whole_card | extras(message: Bool, town: Bool)

// The earlier version stays in use, as far as it doesn't have this line's surname. One that was
// filed under a placeholder doesn't, since it was never screened for a real one. Returns none if no
// card is filed under the line's number.
pub fn screen_earlier_version(edit inbox: Inbox, entry: Entry) -> Loss? {
  claim every card: Card {
    if inbox.allows(card) {
      (old inbox).allows(card)
        or (card.number == entry.number and (old inbox).allows_version_of(card))
    }
  }

  earlier = try inbox.card_numbered(entry.number)

  // A correction has to be checked again, and its check doesn't cover what was sent before.
  is_checked = entry.form.is_checked and earlier.is_checked
  surname = entry.form.given_surname()
  if entry.form.has_placeholder_of(earlier)
      or names.name_or_town_has_surname(earlier.first_name, surname, is_checked) {
    inbox.put_aside(entry.number)
    return :whole_card
  }

  loses_message = names.message_has_surname(earlier.message, surname)
  loses_town = names.name_or_town_has_surname(earlier.town, surname, is_checked)

  // A withdrawn card can't be filed again, and is never read anyway.
  if (loses_message or loses_town) and inbox.can_file(earlier) {
    rest = if loses_town { earlier.without_town() } else { earlier }
    _ = inbox.add(if loses_message { rest.without_message() } else { rest })
  }

  :extras(loses_message, loses_town)
}
