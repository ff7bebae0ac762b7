// Which texts are blank, and which are one name. spelling_routes.tests tries that on the server.

// What people put around and between the words of a name, without meaning another plant.
pub table Filler | typed: Str {
  nothing        | ""
  space          | " "
  tab            | "\t"
  no_break       | "\u{a0}"
  single         | "'"
  double         | "\""
  left_single    | "‘"
  right_single   | "’"
  low_single     | "\u{201a}"
  left_double    | "“"
  right_double   | "”"
  low_double     | "„"
  left_angle     | "‹"
  right_angle    | "›"
  left_angles    | "«"
  right_angles   | "»"
  backtick       | "`"
  acute          | "´"
}

table Piece | lower: Str | upper: Str {
  e         | "e"        | "E"
  e_grave   | "è"        | "E\u{300}"
  e_acute   | "e\u{301}" | "É"
  arp       | "arp"      | "ARP"
  seven     | "7"        | "7"
  cross     | "×"        | "X"
  i         | "ı"        | "İ"
  i_grave   | "ì"        | "İ\u{300}"
}

data Stroke { before: Filler, piece: Piece, is_upper: Bool }
data Spelling { strokes: [Stroke; 2], end: Filler }

fn Spelling.typed(self) -> Text {
  @strokes
      .map(stroke => {
        "{stroke.before.typed}{if stroke.is_upper { stroke.piece.upper } else { stroke.piece.lower }}"
      })
      .join("")
    + @end.typed
}

fn Spelling.meant(self) -> List<Piece> { @strokes.map(stroke => stroke.piece) }

test "two names are one just when they differ only in case, spacing, quotation marks or × for x" (
  a: Spelling,
  b: Spelling,
) {
  expect (key_of(a.typed()) == key_of(b.typed())) == (a.meant() == b.meant())
}

test "no space or quotation mark makes a name another" {
  (before, after) = (each(Filler.all).typed, each(Filler.all).typed)
  expect key_of("Salvia rosmarinus{before}Arp{after}") == key_of("Salvia rosmarinus 'Arp'")
}

test "× is the letter x, wherever it stands in any name" (start: Text, middle: Text, end: Text) {
  (first, second) = (each("×", "x", "X"), each("×", "x", "X"))
  expect key_of("{start}{first}{middle}{second}{end}") == key_of("{start}x{middle}x{end}")
}

// All the characters that Unicode gives this property.
fn characters_with(property: Str) -> List<Char> {
  ranges = unicode.property_ranges(property) else panic("Unicode has that property")
  var all = List<Char>()
  for range in ranges.chunks(2) {
    for code in range[0]..=range[1] { all.push(Char.of(u32(code)) else panic("it's a character")) }
  }

  all
}

test "nothing that Unicode calls a space, a quotation mark or invisible makes a name another" {
  for c in characters_with(each("White_Space", "Quotation_Mark", "Default_Ignorable_Code_Point")) {
    expect key_of("{c}Menta Pepe{c}\u{300}{c}") == key_of("Menta Pepè")
  }
}

test "every letter, digit or accent that can be seen does" {
  invisible = Set.of(characters_with("Default_Ignorable_Code_Point"))
  for c in characters_with(each("Letter", "Number", "Mark")) {
    if not invisible.has(c) { expect key_of("Arp{c}") != "arp" }
  }
}

test "every letter is one name with its other cases" {
  for c in characters_with("Letter") {
    typed = "{c}"
    for other in [unicode.upper(typed), unicode.lower(typed), "{unicode.title_char(c)}"] {
      expect key_of(other) == key_of(typed)
    }
  }
}

test "I, i, İ and ı are one letter, wherever it stands in any name" (start: Text, end: Text) {
  letter = each("I", "İ", "ı", "i\u{307}", "I\u{200b}\u{307}")
  expect key_of("{start}{letter}{end}") == key_of("{start}i{end}")
}

test "that letter keeps any other accent, and any other letter keeps its dot" {
  for mark in characters_with("Mark") {
    for letter in ["I", "İ", "ı"] { expect key_of("{letter}{mark}") == key_of("i{mark}") }
    if mark != '\u{307}' and Name.of("{mark}") is not none { expect key_of("İ{mark}") != "i" }
  }

  for name in ["Iz", "İj", "ıẹ", "í"] { expect key_of("{name}\u{307}") != key_of(name) }
}

test "what Unicode takes as the same text, in any case, is one name" {
  for c in characters_with(each("Letter", "Number", "Mark", "Punctuation", "Symbol")) {
    typed = "i{c}\u{307}a"
    expect key_of(typed) == key_of(unicode.name_key(typed))
  }
}

// Unicode calls a Braille cell with no dots a symbol.
fn unseen_characters() -> List<Char> {
  ["White_Space", "Default_Ignorable_Code_Point", "Control"].flat_map(name => characters_with(name))
    + ['\u{2800}']
}

test "a text is blank just when none of its characters can be seen" {
  unseen = Set.of(unseen_characters())
  for c in unseen {
    expect Name.of("{c}") is none and Name.of(" {c}\u{200b}{c}") is none
  }

  for c in characters_with(each("Letter", "Number", "Mark", "Punctuation", "Symbol")) {
    if not unseen.has(c) { expect Name.of("\u{200b}{c} ") is not none }
  }
}

test "a name ignores just quotation marks and what's blank by itself, in all of Unicode" {
  quotes = Set.of(characters_with("Quotation_Mark") + ['`', '´', '\u{1fef}', '\u{1ffd}'])
  for code in 0..=0x10ffff {
    c = Char.of(u32(code)) else continue
    is_ignored = Name.of("{c}") is none or quotes.has(c)
    expect (key_of("Pepe{c}\u{300}") == "pepè") == is_ignored
    expect (Variety.of("'{c}'") is none) == is_ignored
  }
}
