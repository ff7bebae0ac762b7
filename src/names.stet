// The short texts that people type.
import unicode

pub type Name = Text
  where it.char_count() <= 200, "must have at most 200 characters",
    not unicode.trim(it).is_empty(), "can't be blank"

// The range has the curly ones, single and double, high and low.
fn is_quotation_mark(c: Char) -> Bool {
  c is '\'' | '"' | '\u{2018}'..='\u{201f}' | '‹' | '›' | '«' | '»'
}

// Two names of a variety are the same if their keys are. The key ignores case, spacing, and the
// quotation marks that some people put around a cultivar.
pub fn key_of(name: Str) -> Text {
  var bare = ""
  for c in name.chars {
    if not c.is_space() and not is_quotation_mark(c) { bare.push_char(c) }
  }

  unicode.name_key(bare)
}

expect key_of(" Salvia  rosmarinus ‘Tuscan Blue’") == key_of("salvia rosmarinus tuscan blue")
expect key_of("MENTA 'Pepè'") == key_of("Menta Pepe\u{300}")
expect key_of("Menta Pepè") != key_of("Menta Pepe")
