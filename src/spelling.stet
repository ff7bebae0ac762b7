// The short texts that people type: which are blank, and which two are spellings of one name.
import unicode

// It's for what a caller sends. Read a stored one as a Text, since earlier versions saved some that
// are now refused as blank.
pub type Name = Text
  where it.char_count() <= 200, "must have at most 200 characters",
    it.chars.any(c => can_be_seen(c)), "can't be blank"

// What a household or an expert says that a plant is.
pub type Variety = Name where not key_of(it).is_empty(), "can't be blank"

const empty_braille_cell = '\u{2800}'

fn can_be_seen(c: Char) -> Bool {
  not (c.is_space()
    or unicode.is_default_ignorable(c)
    or unicode.category(c) is :control
    or c == empty_braille_cell)
}

// Unicode's quotation marks, and four accents: ` and ´, which people type in their place, and the
// Greek forms of those two.
fn is_quotation_mark(c: Char) -> Bool {
  match c {
    '\'' | '"' | '`' | '´' | '‹' | '›' | '«' | '»' => true
    '\u{1fef}' | '\u{1ffd}' => true               // Greek, which Unicode takes as ` and ´
    '\u{2018}'..='\u{201f}' | '\u{2e42}' => true  // curly
    // East Asian
    '\u{300c}'..='\u{300f}' | '\u{301d}'..='\u{301f}' | '\u{fe41}'..='\u{fe44}' => true
    '\u{ff02}' | '\u{ff07}' | '\u{ff62}' | '\u{ff63}' => true  // full and half width
    else => false
  }
}

// Spaces, the marks that some people put around a cultivar, and what comes along unseen when a name
// is pasted, such as a soft hyphen.
fn is_filler(c: Char) -> Bool { not can_be_seen(c) or is_quotation_mark(c) }

// Two names of a variety or of a neighborhood are the same if their keys are. The key ignores
// fillers and case, and has x for a hybrid's ×, which few keyboards have.
pub fn key_of(name: Str) -> Text {
  var bare = List<Char>()
  bare.reserve(name.size)
  for c in name.chars {
    if not is_filler(c) {
      bare.push(if c == '×' { 'x' } else { c })
    }
  }

  fold_case(bare)
}

const dot_above = '\u{307}'

// Folds case as Unicode does, except that I, i, İ and ı all become i, since a name doesn't tell
// whether it's Turkish. Unicode would leave ı alone, and make İ an i with a further dot above.
fn fold_case(chars: [Char]) -> Text {
  var text = ""
  for c in chars {
    text.push_char(if c == 'ı' { 'i' } else { c })
  }

  folded = unicode.name_key(text)
  if not folded.contains("{dot_above}") { return folded }

  // With each letter taken apart from its marks, drop the dots that sit directly on an i.
  var plain = "", is_on_i = false
  for c in unicode.nfd(folded).chars {
    if is_on_i and c == dot_above { continue }
    is_on_i = c == 'i' or (is_on_i and sorts_ahead_of_dot(c))
    plain.push_char(c)
  }

  unicode.nfc(plain)
}

// When Unicode takes a letter apart, it sorts the marks by where they sit. One below comes ahead of
// one above, so a dotted į is an i, then its hook, and only then its dot. The library doesn't say
// where a mark sits, so this puts `c` after a dot and sees whether sorting moves it to the front.
fn sorts_ahead_of_dot(c: Char) -> Bool { unicode.nfd("{dot_above}{c}").starts_with("{c}") }

expect key_of(" Salvia  rosmarinus ‘Tuscan Blue’") == key_of("salvia rosmarinus tuscan blue")
expect key_of("MENTA 'Pepè'") == key_of("Menta Pepe\u{300}")
expect key_of("Menta Pepè") != key_of("Menta Pepe")
expect key_of("İ\u{328}") == "į"
