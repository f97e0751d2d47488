// Tidies the first names, towns and messages that are read on air, and screens them for surnames.
import unicode
import ./identity { is_word_char, key }

// Returns the text on one line, without emoji or invisible characters.
pub fn tidy(text: Str) -> Text {
  is_plain = text.bytes.all(byte => byte.is_letter() or byte is ' ' | ',' | '.' | '!' | '\'')
  if is_plain { text.words().list().join(" ") } else { unicode_tidy(text) }
}

fn unicode_tidy(text: Str) -> Text {
  var speakable = ""
  for c in unicode.nfkc(text).chars {
    if unicode.is_default_ignorable(c) { continue }
    is_silent = unicode.category(c) is :other_symbol | :modifier_symbol | :control
    speakable.push_char(if is_silent { ' ' } else { c })
  }

  unicode.words(speakable).join(" ")
}

pub fn is_name(text: Str) -> Bool {
  not words(text).is_empty()
    and text.chars.all(c => is_word_char(c) or c is ' ' | '-' | '.' | '\'' | '’')
}

// `name` is a first name or a town, which are screened alike and less strictly than a message.
pub fn name_or_town_has_surname(name: Str, surname: Str, is_checked: Bool = false) -> Bool {
  claim if is_named_in(name, surname, is_checked) { result }

  surname_parts(surname)
    .any(part => spellings_in_name_or_town(name, part.size, is_checked).has(part))
}

pub fn message_has_surname(message: Str, surname: Str) -> Bool {
  claim if mentions(message, surname) { result }

  spoken = word_keys(message)
  parts = surname_parts(surname) + respelled_parts(surname)
  parts.any(part => spellings_in_message(spoken, part.size).has(part))
}

// Returns true if the message has this surname, or a word that could be someone else's. A
// capital is no sign of that once a person has checked the message.
pub fn may_reveal_surname(
  message: Str,
  surname: Str,
  first_names: Str,
  is_checked: Bool = false,
) -> Bool {
  claim if mentions(message, surname) { result }

  message.chars.any(c => c is '@' | '#' | '/' | '_')  // An address or a handle can hide a surname.
    or message_has_surname(message, surname)
    or word_keys(message).any(plain => titles.has(plain))
    or (not is_checked and has_unknown_name(message, first_names))
}

fn has_unknown_name(message: Str, first_names: Str) -> Bool {
  known_names = word_keys(first_names)
  words(message)
    .filter(word => could_be_name(word))
    .map(word => key(word))
    .any(plain => not known_names.has(plain) and not everyday_words.has(plain))
}

// These say what the screen must never let through. It catches more than they do.
pub spec fn is_named_in(name: Str, surname: Str, is_checked: Bool) -> Bool {
  any part in surname_parts(surname) { is_among(word_keys(name), part, is_checked) }
}

pub spec fn mentions(message: Str, surname: Str) -> Bool {
  not message.is_empty() and any part in surname_parts(surname) { says(word_keys(message), part) }
}

// Whether one of these names is the surname, or has it inside as EdJones does and Paula doesn't. A
// name that a person has checked may have it inside.
pub spec fn is_among(given: [Text], part: Str, is_checked: Bool) -> Bool {
  any word in given {
    word == part
      or (not is_checked and part.char_count() > 3 and word.contains(part) and word != part + "a")
  }
}

// Whether one of these words is the surname, or has it inside if it's a long one.
pub spec fn says(spoken: [Text], part: Str) -> Bool {
  any word in spoken { word == part or (part.size > 3 and word.contains(part)) }
}

// Returns the keys of the whole surname and of each part of it, apart from the O of O'Brien.
pub fn surname_parts(surname: Str) -> List<Text> {
  claim key(surname).is_empty() or result.has(key(surname))
  claim every part in word_keys(surname) { part.size <= 1 or result.has(part) }

  var parts = word_keys(surname).filter(part => part.size > 1)
  if not key(surname).is_empty() { parts.push_unique(key(surname)) }
  parts
}

// Returns the further parts that a surname has once its umlauts are spelled out, as in mueller.
pub fn respelled_parts(surname: Str) -> List<Text> {
  if surname.is_ascii() { return [] }
  var respelled = unicode.nfkd(surname).lower_ascii()
  for vowel in ["a", "o", "u"] { respelled = respelled.replace("{vowel}\u{308}", "{vowel}e") }
  usual = surname_parts(surname)
  surname_parts(respelled).filter(part => not usual.has(part))
}

// Returns the key of every surname of this many bytes that a first name or a town could be giving
// away. A short surname isn't looked for inside a name, or Olivia Li couldn't be greeted. Nor is
// one that the name only adds an A to, for the sake of Paula Paul, or any if the name is checked.
pub fn spellings_in_name_or_town(name: Str, size: Int, is_checked: Bool) -> List<Text> {
  claim every part: Text {
    if part.size == size and is_among(word_keys(name), part, is_checked) { result.has(part) }
  }

  runs = words(name).flat_map(word => split_at_capitals(word))
  in_plain_sight = spelled_out(word_keys(name), size)
    + spelled_out(runs.map(run => key(run)), size)
    + pieces(key(name), size).filter(piece => is_caseless(piece))
  if is_checked { return in_plain_sight }
  in_plain_sight + word_keys(name).flat_map(word => {
    pieces(word, size).filter(piece => piece.char_count() > 3 and word != piece + "a")
  })
}

// The same for a message, given the keys of its words. Li isn't found in "little".
pub fn spellings_in_message(spoken: [Text], size: Int) -> List<Text> {
  claim every part: Text {
    if part.size == size and says(spoken, part) { result.has(part) }
  }

  spelled_out(spoken, size)
    + spoken
      .filter(word => word.size >= size and (size > 3 or is_caseless(word)))
      .flat_map(word => pieces(word, size))
    + before_endings(spoken, size)
}

// What a message may have in place of a surname's last letter, or after it.
table Ending | typed: Str  | stands_for: Str {
  ies        | "ies"       | "y"
  family     | "family"    | ""
  s_family   | "sfamily"   | ""
  es_family  | "esfamily"  | ""
  ies_family | "iesfamily" | "y"
}

// Returns the names of this size that come with one of those endings, as in "kellies" and
// "thefoxfamily". A short one isn't found inside a word by its ies alone, so Ly isn't in "flies".
fn before_endings(spoken: [Text], size: Int) -> List<Text> {
  run = spoken.join("")
  var found = List<Text>()
  for ending in Ending.all {
    if not run.contains(ending.typed) { continue }
    length = size - ending.stands_for.size + ending.typed.size
    var stretches = spelled_out(spoken, length)
    if size > 3 or ending != :ies {
      stretches.append(spoken.flat_map(word => pieces(word, length)))
    }

    for stretch in stretches {
      if stretch.strip_suffix(ending.typed) is some(stem) { found.push(stem + ending.stands_for) }
    }
  }

  found
}

// Returns the keys that could be a stranger's surname in a message that has passed the screen. Its
// capitalized words were accounted for then. Everyday words and the child's name are let through,
// or one viewer called Love would cost nearly every child their message.
pub fn unexplained_words(message: Str, first_name: Str) -> List<Text> {
  own_names = word_keys(first_name)
  var found = List<Text>()
  for word in words(message) {
    if could_be_name(word) { continue }
    plain = key(word)
    if everyday_words.has(plain) or own_names.has(plain) { continue }
    for ending in ["", "s", "es"] {
      if plain.strip_suffix(ending) is some(name) and not everyday_words.has(name) {
        found.push(name)
      }
    }
  }

  found
}

// Returns the names of this size that whole words spell, alone or in a row, with or without a
// plural's ending. So "the o'briens" has obrien.
fn spelled_out(spoken: [Text], size: Int) -> List<Text> {
  claim every word in spoken {
    if word.size == size { result.has(word) }
  }

  var found = List<Text>()
  for first in 0..spoken.size {
    run = join_until(spoken[first..], size)
    name = run.slice(0, size) else continue
    if run.strip_prefix(name) is some("" | "s" | "es") { found.push(name) }
  }

  found
}

// Joins the first words, until they have this many bytes.
fn join_until(spoken: [Text], size: Int) -> Text {
  claim if spoken.first() is some(word) and word.size == size { result == word }

  var run = ""
  for word in spoken {
    run.add(word)
    if run.size >= size { break }
  }

  run
}

// Returns every stretch of a word that has this many bytes.
fn pieces(word: Str, size: Int) -> List<Text> {
  claim every part: Text {
    if part.size == size > 0 and word.contains(part) { result.has(part) }
  }

  var found = List<Text>()
  for at in 0..word.size {
    invariant every from in 0..at {
      if word.slice(from, from + size) is some(piece) { found.has(piece) }
    }

    if word.slice(at, at + size) is some(piece) { found.push(piece) }
  }

  prove every part: Text {
    if part.size == size > 0 and word.contains(part) { found.has(part) }
  } by {
    if word.find_bytes(part) is some(at) { utf8_match(word, part, at) }
  }

  found
}

// Splits EdLi into Ed and Li. A word that's all in capitals stays whole.
fn split_at_capitals(word: Str) -> List<Text> {
  if not word.chars.any(c => unicode.is_lower(c)) { return [word] }
  var runs: List<Text> = [""]
  for c in word.chars {
    if unicode.is_upper(c) { runs.push("") }
    runs[runs.size - 1].push_char(c)
  }

  runs
}

pub fn word_keys(text: Str) -> List<Text> { words(text).map(word => key(word)) }

fn could_be_name(word: Str) -> Bool {
  word.chars.any(c => unicode.is_upper(c)) or is_caseless(word)
}

// A script such as Chinese has no capitals to mark a name, and may have no spaces around one.
fn is_caseless(word: Str) -> Bool {
  not word.is_ascii() and word.chars.any(c => unicode.category(c) is :other_letter)
}

fn words(text: Str) -> List<Str> {
  unicode.split_where(text, c => not is_word_char(c)).filter(word => not word.is_empty())
}

// The word after one of these is usually a surname.
const titles: List<Text> = ["mr", "mrs", "ms", "mx", "dr"]

// The words that may have a capital in a message.
const everyday_words: Set<Text> = Set.of(word_keys(everyday_text))

const everyday_text = """
  mum mummy mom mommy mam mammy mama mamma dad daddy papa nan nana nanna nanny gran granny grandma
  grandmother grandad granddad grandpa grandfather auntie aunty aunt uncle brother brothers sister
  sisters cousin cousins family friends everyone baby boy girl
  monday tuesday wednesday thursday friday saturday sunday birthday day today year
  happy many love loads lots hugs kisses wishing wishes hope have enjoy keep stay be eat blow thank
  thanks congratulations hooray hello hi dear dearest darling best big little great lovely special
  wonderful amazing beautiful super fun cake party x xx xxx
  i we you he she it they my our your his her their us a an the this that here there all and but
  so to from for with of on in is are can don let what how
  """
