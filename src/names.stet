// Compares names however they were typed, and keeps surnames out of what's read on air.
import codec
import sha256
import unicode

// Returns a name without its case, accents, spaces and punctuation. Saved fingerprints are made
// from these, so a change here would make the desk forget who has been greeted.
pub fn key(name: Str) -> Text {
  var plain = ""
  for c in unicode.fold_full(unicode.nfkd(name)).chars {
    if c is '\u{300}'..='\u{36f}' | 'ʼ' or unicode.is_default_ignorable(c) { continue }
    if plain_spelling(c) is some(letters) {
      plain.add(letters)
    } else if is_word_char(c) or c.is_digit() {
      plain.push_char(c)
    }
  }

  plain
}

// Unicode doesn't split these into a letter and an accent.
table plain_spelling(letter: Char) -> Str? {
  'æ'  => "ae"
  'œ'  => "oe"
  'ø'  => "o"
  'đ'  => "d"
  'ł'  => "l"
  'ı'  => "i"
  else => none
}

// Returns a code that's the same for the same names, so that they needn't be kept.
pub fn fingerprint(names: [Str]) -> Text {
  codec.hex(sha256.sha256(names.map(name => key(name)).join("/"))[..16])
}

// Returns the text on one line, without emoji or invisible characters.
pub fn tidy(text: Str) -> Text {
  var speakable = ""
  for c in unicode.nfkc(text).chars {
    if unicode.is_default_ignorable(c) { continue }
    is_silent = unicode.category(c) is :other_symbol | :modifier_symbol | :control
    speakable.push_char(if is_silent { ' ' } else { c })
  }

  unicode.words(speakable).join(" ")
}

pub fn is_name(text: Str) -> Bool {
  not words(text).is_empty()
    and text.chars.all(c => is_word_char(c) or c is ' ' | '-' | '.' | '\'' | '’')
}

// A first name only has to avoid the surname's whole words, so that Paula Paul can be greeted.
pub fn includes_surname(first_name: Str, surname: Str) -> Bool {
  surname_parts(surname).any(part => {
    key(first_name) == part
      or words(first_name).any(word => key(word) == part)
      or (is_caseless(part) and key(first_name).contains(part))
  })
}

// Returns true if the message has this surname, or a word that could be someone else's.
pub fn may_reveal_surname(message: Str, surname: Str, first_names: Str) -> Bool {
  parts = surname_parts(surname)
  known_names = words(first_names).map(name => key(name))
  message.chars.any(c => c is '@' | '#' | '/' | '_')  // An address or a handle can hide a surname.
    or words(message).any(word => {
      plain = key(word)
      is_explained = known_names.has(plain) or everyday_words.has(plain)
      parts.any(part => is_form_of(plain, part))
        or titles.has(plain)
        or (could_be_name(word) and not is_explained)
    })
}

// Returns the keys of the whole surname and of each part of it, apart from the O of O'Brien.
fn surname_parts(surname: Str) -> List<Text> {
  var parts = words(surname).map(word => key(word)).filter(part => part.size > 1)
  parts.push_unique(key(surname))
  parts
}

// A short surname isn't looked for inside other words, or Li would be found in "little".
fn is_form_of(word: Str, part: Str) -> Bool {
  if part.size > 3 { word.contains(part) } else { word.strip_prefix(part) is some("" | "s" | "es") }
}

fn could_be_name(word: Str) -> Bool {
  word.chars.any(c => unicode.is_upper(c)) or is_caseless(word)
}

// A script such as Chinese has no capitals to mark a name, and may have no spaces around one.
fn is_caseless(word: Str) -> Bool { word.chars.any(c => unicode.category(c) is :other_letter) }

fn words(text: Str) -> List<Str> {
  unicode.split_where(text, c => not is_word_char(c)).filter(word => not word.is_empty())
}

fn is_word_char(c: Char) -> Bool {
  unicode.is_letter(c) or unicode.category(c) is :nonspacing_mark | :spacing_mark
}

// The word after one of these is usually a surname.
const titles: List<Text> = ["mr", "mrs", "ms", "mx", "dr"]

// The words that may have a capital in a message.
const everyday_words: Set<Text> = Set.of(words(everyday_text).map(word => key(word)))

const everyday_text = """
  mum mummy mom mommy mam mammy mama mamma dad daddy papa nan nana nanna nanny gran granny grandma
  grandmother grandad granddad grandpa grandfather auntie aunty aunt uncle brother brothers sister
  sisters cousin cousins family friends everyone baby boy girl
  monday tuesday wednesday thursday friday saturday sunday birthday day today year
  happy many love loads lots hugs kisses wishing wishes hope have enjoy keep stay be eat blow thank
  thanks congratulations hooray hello hi dear dearest darling best big little great lovely special
  wonderful amazing beautiful super fun cake party x xx xxx
  i we you he she it they my our your his her their us a an the this that here there all and but
  so to from for with of on in is are can don let what how
  """
