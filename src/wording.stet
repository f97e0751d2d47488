// What the announcer says, and how long it takes.
import time { Date }
import unicode
import zone
import ./cards { Card }

const words_per_minute = 150
const letters_per_word = 8
const pause_seconds = 1  // The announcer picks up the next card.

// Returns one greeting for all of these children, to be read on a day near their birthdays. Its
// extras are their town and their messages.
pub fn greeting(siblings: [Card], day: Date, has_extras: Bool) -> Text {
  require not siblings.is_empty()

  town = if has_extras { shared_town(siblings) } else { "" }
  var clauses = List<Text>()
  for _, same_age in siblings.group_by(card => (card.date(), card.age())) {
    clauses.push(age_clause(same_age, day, if clauses.is_empty() { town } else { "" }))
  }

  opening = "Happy birthday to {clauses.join(", and to ")}!"
  if has_extras { opening + messages(siblings) } else { opening }
}

// A script chooses its greetings by these words, so a town can't be what cuts one.
pub proof fn towns_are_extras(siblings: [Card], day: Date) {
  require not siblings.is_empty()
  tested claim greeting(siblings, day, has_extras: false)
    == greeting(siblings.map(card => card.without_town()), day, has_extras: false)
}

// Returns the town as the first child's card spells it, or a blank unless they all have it.
fn shared_town(siblings: [Card]) -> Str {
  town = siblings[0].town
  if siblings.all(card => unicode.equals_no_case(card.town, town)) { town } else { "" }
}

// Returns a clause such as "Mia and Leo from York, who are both 5 today".
fn age_clause(same_age: [Card], day: Date, town: Str) -> Text {
  first = same_age[0]
  days_late = first.days_late(day)
  when = match days_late {
    -1 => "tomorrow"
    0 => "today"
    1 => "yesterday"
    else => zone.format("on %A", first.date().start_of_day())
  }

  home = if town.is_empty() { "" } else { " from {town}" }
  "{first_names(same_age)}{home}, who {verb(same_age.size, days_late.sign())} {first.age()} {when}"
}

table verb(children: Int, lateness: Int) -> Str {
  1 | -1 => "will be"
  1 | 0  => "is"
  1 | _  => "was"
  2 | -1 => "will both be"
  2 | 0  => "are both"
  2 | _  => "were both"
  _ | -1 => "will all be"
  _ | 0  => "are all"
  _ | _  => "were all"
}

fn first_names(children: [Card]) -> Text {
  names = children.map(card => card.first_name)
  if names.size == 1 { return names[0] }
  "{names[..names.size - 1].join(", ")} and {names[names.size - 1]}"
}

// A message that siblings share is read once. Any other says who it's for.
fn messages(siblings: [Card]) -> Text {
  var spoken = ""
  for message, children in siblings.group_by(card => card.message) {
    if message.is_empty() { continue }
    if children.size < siblings.size { spoken.add(" For {first_names(children)}:") }
    spoken.add(" {message}")
    if not [".", "!", "?"].any(stop => message.ends_with(stop)) { spoken.add(".") }
  }

  spoken
}

// Estimates the time to read a greeting aloud, rounded up to whole seconds.
pub fn speaking_seconds(text: Str) -> Int {
  claim result >= 1

  words = unicode.split_where(text, c => c.is_space() or c is '-' | ',').sum(word => weight(word))
  (words * 60).ceil_div(words_per_minute) + pause_seconds
}

// A long word counts as several, and so does a number, whose digits are each about a word.
fn weight(word: Str) -> Int {
  claim result >= 0

  chars = word.char_list()
  letters = chars.count(c => unicode.is_letter(c))
  letters.ceil_div(letters_per_word) + chars.count(c => c.is_digit() or c is '&' | '+')
}
