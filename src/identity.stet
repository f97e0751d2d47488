// Tells that two names are the same, however they were typed. Saved desks hold these fingerprints
// and hashes, so no answer here may ever change, or a desk would forget who has been greeted.
import codec
import sha256
import unicode

// Returns a name without its case, accents, spaces and punctuation.
pub fn key(name: Str) -> Text {
  if name.bytes.all(byte => byte.is_letter()) { name.lower_ascii() } else { unicode_key(name) }
}

fn unicode_key(name: Str) -> Text {
  var plain = ""
  for c in unicode.fold_full(unicode.nfkd(name)).chars {
    if c is '\u{300}'..='\u{36f}' | 'ʼ' or unicode.is_default_ignorable(c) { continue }
    if plain_spelling(c) is some(letters) {
      plain.add(letters)
    } else if is_word_char(c) or c.is_digit() {
      plain.push_char(c)
    }
  }

  plain
}

// Unicode doesn't split these into a letter and an accent.
table plain_spelling(letter: Char) -> Str? {
  'æ'  => "ae"
  'œ'  => "oe"
  'ø'  => "o"
  'đ'  => "d"
  'ł'  => "l"
  'ı'  => "i"
  else => none
}

// Returns a code that's the same for the same names, so that they needn't be kept.
pub fn fingerprint(names: [Str]) -> Text { hash(names.map(name => key(name)).join("/")) }

pub fn hash(keys: Str) -> Text { codec.hex(sha256.sha256(keys)[..16]) }

pub fn is_word_char(c: Char) -> Bool {
  unicode.is_letter(c) or unicode.category(c) is :nonspacing_mark | :spacing_mark
}
