// The short texts that people type: which are blank, and which two are spellings of one name.
import unicode

// It's for what a caller sends. Read a stored one as a Text, since earlier versions saved some that
// are now refused as blank.
pub type Name = Text
  where it.char_count() <= 200, "must have at most 200 characters",
    it.chars.any(c => can_be_seen(c)), "can't be blank"

// What a household or an expert says that a plant is.
pub type Variety = Name where not key_of(it).is_empty(), "can't be blank"

const empty_braille_cell = '\u{2800}'

fn can_be_seen(c: Char) -> Bool {
  not (c.is_space()
    or unicode.is_default_ignorable(c)
    or unicode.category(c) is :control
    or c == empty_braille_cell)
}

// Unicode's, and the two accents that people type in their place.
fn is_quotation_mark(c: Char) -> Bool {
  match c {
    '\'' | '"' | '`' | '´' | '‹' | '›' | '«' | '»' => true
    '\u{1fef}' | '\u{1ffd}' => true  // Greek, which Unicode takes as those same accents
    '\u{2018}'..='\u{201f}' | '\u{2e42}' => true  // curly
    // East Asian
    '\u{300c}'..='\u{300f}' | '\u{301d}'..='\u{301f}' | '\u{fe41}'..='\u{fe44}' => true
    '\u{ff02}' | '\u{ff07}' | '\u{ff62}' | '\u{ff63}' => true  // full and half width
    else => false
  }
}

// Spaces, the marks that some people put around a cultivar, and what comes along unseen when a name
// is pasted, such as a soft hyphen.
fn is_filler(c: Char) -> Bool { not can_be_seen(c) or is_quotation_mark(c) }

const dot_above = '\u{307}'

// Whether Unicode puts this mark between a letter and its dot, as it does a mark below.
fn comes_before_dot(c: Char) -> Bool { unicode.nfd("{dot_above}{c}").starts_with("{c}") }

// Unicode's lower case of İ is an i with a further dot above, which this drops.
fn without_dots_on_i(key: Str) -> Text {
  var plain = "", is_on_i = false
  for c in unicode.nfd(key).chars {
    if is_on_i and c == dot_above { continue }
    is_on_i = c == 'i' or (is_on_i and comes_before_dot(c))
    plain.push_char(c)
  }

  unicode.nfc(plain)
}

// Two names of a variety or of a neighborhood are the same if their keys are. The key ignores case
// and fillers, and has x for a hybrid's ×, which few keyboards have. It has i for I, i, İ and ı,
// since a name doesn't tell whether it's Turkish.
pub fn key_of(name: Str) -> Text {
  var bare = ""
  for c in name.chars {
    if is_filler(c) { continue }
    bare.push_char(match c {
      '×' => 'x'
      'ı' => 'i'
      else => c
    })
  }

  key = unicode.name_key(bare)
  if key.contains("{dot_above}") { without_dots_on_i(key) } else { key }
}

expect key_of(" Salvia  rosmarinus ‘Tuscan Blue’") == key_of("salvia rosmarinus tuscan blue")
expect key_of("MENTA 'Pepè'") == key_of("Menta Pepe\u{300}")
expect key_of("Menta Pepè") != key_of("Menta Pepe")
