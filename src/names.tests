import json
import keys
import server/scenarios
import ./scenes { join, with_server }

// What people put around and between the words of a name, without meaning another plant.
table Filler   | typed: Str {
  nothing      | ""
  space        | " "
  tab          | "\t"
  no_break     | "\u{a0}"
  single       | "'"
  double       | "\""
  left_single  | "‘"
  right_single | "’"
  low_single   | "\u{201a}"
  left_double  | "“"
  right_double | "”"
  low_double   | "„"
  left_angle   | "‹"
  right_angle  | "›"
  left_angles  | "«"
  right_angles | "»"
  backtick     | "`"
  acute        | "´"
}

table Piece | lower: Str | upper: Str {
  e         | "e"        | "E"
  e_grave   | "è"        | "E\u{300}"
  e_acute   | "e\u{301}" | "É"
  arp       | "arp"      | "ARP"
  seven     | "7"        | "7"
  cross     | "×"        | "X"
}

data Stroke { before: Filler, piece: Piece, is_upper: Bool }
data Spelling { strokes: [Stroke; 2], end: Filler }

fn Spelling.typed(self) -> Text {
  @strokes
      .map(stroke => {
        "{stroke.before.typed}{if stroke.is_upper { stroke.piece.upper } else { stroke.piece.lower }}"
      })
      .join("")
    + @end.typed
}

fn Spelling.meant(self) -> List<Piece> { @strokes.map(stroke => stroke.piece) }

test "two names are one just when they differ only in case, spacing, quotation marks or × for x" (
  a: Spelling,
  b: Spelling,
) {
  expect (key_of(a.typed()) == key_of(b.typed())) == (a.meant() == b.meant())
}

test "no space or quotation mark makes a name another" {
  (before, after) = (each(Filler.all).typed, each(Filler.all).typed)
  expect key_of("Salvia rosmarinus{before}Arp{after}") == key_of("Salvia rosmarinus 'Arp'")
}

test "× is the letter x, wherever it stands in any name" (start: Text, middle: Text, end: Text) {
  (first, second) = (each("×", "x", "X"), each("×", "x", "X"))
  expect key_of("{start}{first}{middle}{second}{end}") == key_of("{start}x{middle}x{end}")
}

// All the characters that Unicode gives this property.
fn characters_with(property: Str) -> List<Char> {
  ranges = unicode.property_ranges(property) else panic("Unicode has that property")
  var all = List<Char>()
  for range in ranges.chunks(2) {
    for code in range[0]..=range[1] { all.push(Char.of(u32(code)) else panic("it's a character")) }
  }

  all
}

test "nothing that Unicode calls a space, a quotation mark or invisible makes a name another" {
  for c in characters_with(each("White_Space", "Quotation_Mark", "Default_Ignorable_Code_Point")) {
    expect key_of("{c}Menta Pepe{c}\u{300}{c}") == key_of("Menta Pepè")
  }
}

test "every letter, digit or accent that can be seen does" {
  invisible = Set.of(characters_with("Default_Ignorable_Code_Point"))
  for c in characters_with(each("Letter", "Number", "Mark")) {
    if not invisible.has(c) { expect key_of("Arp{c}") != "arp" }
  }
}

test "every route that takes a variety refuses one that's only filler, and no other"
    with scenarios, keys.Keys, KeyChecks = scenes.fake_keys() {
  with_server(() => {
    anna = join("anna", is_expert: true)
    id = anna.grow("acquired")
    for filler in Filler.all.map(one => copy one.typed) + ["\u{200b}", "\u{ad}"] {
      for piece in ["", "7"] {
        name = filler + piece + filler
        variety = "\"variety\":{json.encode(name)}"
        statuses = [
          anna.record("acquired", more: variety).status(),
          anna.client.patch("/plants/{id}", "\{{variety}}").status(),
          anna.identify(id, name).status(),
        ]

        expect statuses == if piece == "" { [400, 400, 400] } else { [201, 200, 200] }
      }
    }
  })
}
