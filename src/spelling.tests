import json
import keys
import server/scenarios
import ./scenes { Person, bad_field_in, join, organizer, seed, spare, with_server }

// What people put around and between the words of a name, without meaning another plant.
table Filler   | typed: Str {
  nothing      | ""
  space        | " "
  tab          | "\t"
  no_break     | "\u{a0}"
  single       | "'"
  double       | "\""
  left_single  | "‘"
  right_single | "’"
  low_single   | "\u{201a}"
  left_double  | "“"
  right_double | "”"
  low_double   | "„"
  left_angle   | "‹"
  right_angle  | "›"
  left_angles  | "«"
  right_angles | "»"
  backtick     | "`"
  acute        | "´"
}

table Piece | lower: Str | upper: Str {
  e         | "e"        | "E"
  e_grave   | "è"        | "E\u{300}"
  e_acute   | "e\u{301}" | "É"
  arp       | "arp"      | "ARP"
  seven     | "7"        | "7"
  cross     | "×"        | "X"
  i         | "ı"        | "İ"
  i_grave   | "ì"        | "İ\u{300}"
}

data Stroke { before: Filler, piece: Piece, is_upper: Bool }
data Spelling { strokes: [Stroke; 2], end: Filler }

fn Spelling.typed(self) -> Text {
  @strokes
      .map(stroke => {
        "{stroke.before.typed}{if stroke.is_upper { stroke.piece.upper } else { stroke.piece.lower }}"
      })
      .join("")
    + @end.typed
}

fn Spelling.meant(self) -> List<Piece> { @strokes.map(stroke => stroke.piece) }

test "two names are one just when they differ only in case, spacing, quotation marks or × for x" (
  a: Spelling,
  b: Spelling,
) {
  expect (key_of(a.typed()) == key_of(b.typed())) == (a.meant() == b.meant())
}

test "no space or quotation mark makes a name another" {
  (before, after) = (each(Filler.all).typed, each(Filler.all).typed)
  expect key_of("Salvia rosmarinus{before}Arp{after}") == key_of("Salvia rosmarinus 'Arp'")
}

test "× is the letter x, wherever it stands in any name" (start: Text, middle: Text, end: Text) {
  (first, second) = (each("×", "x", "X"), each("×", "x", "X"))
  expect key_of("{start}{first}{middle}{second}{end}") == key_of("{start}x{middle}x{end}")
}

// All the characters that Unicode gives this property.
fn characters_with(property: Str) -> List<Char> {
  ranges = unicode.property_ranges(property) else panic("Unicode has that property")
  var all = List<Char>()
  for range in ranges.chunks(2) {
    for code in range[0]..=range[1] { all.push(Char.of(u32(code)) else panic("it's a character")) }
  }

  all
}

test "nothing that Unicode calls a space, a quotation mark or invisible makes a name another" {
  for c in characters_with(each("White_Space", "Quotation_Mark", "Default_Ignorable_Code_Point")) {
    expect key_of("{c}Menta Pepe{c}\u{300}{c}") == key_of("Menta Pepè")
  }
}

test "every letter, digit or accent that can be seen does" {
  invisible = Set.of(characters_with("Default_Ignorable_Code_Point"))
  for c in characters_with(each("Letter", "Number", "Mark")) {
    if not invisible.has(c) { expect key_of("Arp{c}") != "arp" }
  }
}

test "every letter is one name with its other cases" {
  for c in characters_with("Letter") {
    typed = "{c}"
    for other in [unicode.upper(typed), unicode.lower(typed), "{unicode.title_char(c)}"] {
      expect key_of(other) == key_of(typed)
    }
  }
}

test "I, i, İ and ı are one letter, wherever it stands in any name" (start: Text, end: Text) {
  letter = each("I", "İ", "ı", "i\u{307}", "I\u{200b}\u{307}")
  expect key_of("{start}{letter}{end}") == key_of("{start}i{end}")
}

test "that letter keeps any other accent, and any other letter keeps its dot" {
  for mark in characters_with("Mark") {
    for letter in ["I", "İ", "ı"] { expect key_of("{letter}{mark}") == key_of("i{mark}") }
    if mark != '\u{307}' and Name.of("{mark}") is not none { expect key_of("İ{mark}") != "i" }
  }

  for name in ["Iz", "İj", "ıẹ", "í"] { expect key_of("{name}\u{307}") != key_of(name) }
}

test "what Unicode takes as the same text, in any case, is one name" {
  for c in characters_with(each("Letter", "Number", "Mark", "Punctuation", "Symbol")) {
    typed = "i{c}\u{307}a"
    expect key_of(typed) == key_of(unicode.name_key(typed))
  }
}

test "every route that takes a variety refuses one that's only filler, and no other"
    with scenarios, keys.Keys, KeyChecks = scenes.fake_keys() {
  with_server(() => {
    anna = join("anna", is_expert: true)
    id = anna.grow("acquired")
    for filler in Filler.all.map(one => copy one.typed) + ["\u{200b}", "\u{ad}"] {
      for piece in ["", "7"] {
        name = filler + piece + filler
        variety = "\"variety\":{json.encode(name)}"
        statuses = [
          anna.record("acquired", more: variety).status(),
          anna.client.patch("/plants/{id}", "\{{variety}}").status(),
          anna.identify(id, name).status(),
        ]

        expect statuses == if piece == "" { [400, 400, 400] } else { [201, 200, 200] }
      }
    }
  })
}

// Unicode calls a Braille cell with no dots a symbol.
fn unseen_characters() -> List<Char> {
  ["White_Space", "Default_Ignorable_Code_Point", "Control"].flat_map(name => characters_with(name))
    + ['\u{2800}']
}

test "a text is blank just when none of its characters can be seen" {
  unseen = Set.of(unseen_characters())
  for c in unseen {
    expect Name.of("{c}") is none and Name.of(" {c}\u{200b}{c}") is none
  }

  for c in characters_with(each("Letter", "Number", "Mark", "Punctuation", "Symbol")) {
    if not unseen.has(c) { expect Name.of("\u{200b}{c} ") is not none }
  }
}

test "a name ignores just quotation marks and what's blank by itself, in all of Unicode" {
  quotes = Set.of(characters_with("Quotation_Mark") + ['`', '´', '\u{1fef}', '\u{1ffd}'])
  for code in 0..=0x10ffff {
    c = Char.of(u32(code)) else continue
    is_ignored = Name.of("{c}") is none or quotes.has(c)
    expect (key_of("Pepe{c}\u{300}") == "pepè") == is_ignored
    expect (Variety.of("'{c}'") is none) == is_ignored
  }
}

// Each route that saves a short text, with the rest of a body that it accepts.
table Entry        | method: Str | path: Str       | field: Str     | rest: Str {
  new_name         | "POST"      | "/households"   | "name"         | `"neighborhood":"a","contact":"a"`
  new_neighborhood | "POST"      | "/households"   | "neighborhood" | `"name":"a","contact":"a"`
  new_contact      | "POST"      | "/households"   | "contact"      | `"name":"a","neighborhood":"a"`
  new_member       | "POST"      | "/members"      | "name"         | `"household_id":1`
  new_label        | "POST"      | "/plants"       | "label"        | `"origin":"acquired"`
  own_name         | "PATCH"     | "/households/1" | "name"         | `"has_room":true`
  neighborhood     | "PATCH"     | "/households/1" | "neighborhood" | `"has_room":true`
  contact          | "PATCH"     | "/households/1" | "contact"      | `"has_room":true`
  member           | "PATCH"     | "/members/1"    | "name"         | `"is_expert":true`
  label            | "PATCH"     | "/plants/1"     | "label"        | `"can_spare":true`
}

// `more` is further members of the body, each after a comma.
fn Entry.send(self, member: Person, more: Str) -> scenarios.Reply {
  is_for_organizer = @path == "/households" or @path.starts_with("/members")
  client = if is_for_organizer { organizer() } else { member.client }
  client.new_request(@method, @path, "\{{@rest}{more}}").send()
}

test "every route that takes a short text refuses one that can't be seen, and no other"
    with scenarios, keys.Keys, KeyChecks = scenes.fake_keys() {
  with_server(() => {
    anna = join("anna")
    _ = anna.grow("acquired")
    for entry in Entry.all {
      for blank in ["", " \u{a0}", "\u{200b}", " \u{ad}", "\u{feff}\t\u{3164}", "\u{7}\u{2800}"] {
        refused = entry.send(anna, ",\"{entry.field}\":{json.encode(blank)}")
        expect bad_field_in(refused) == entry.field

        // A quotation mark can be seen, though it wouldn't make a variety.
        typed = "{blank}'{blank}"
        expect entry.send(anna, ",\"{entry.field}\":{json.encode(typed)}").text_at(entry.field)
          == typed
      }

      missing = entry.send(anna, ",\"{entry.field}\":null")
      expect bad_field_in(missing) == entry.field
    }
  })
}

test "invisible text that's already stored fails no read, and blocks no edit of another field"
    with scenarios, keys.Keys, KeyChecks = scenes.fake_keys() {
  with_server(() => {
    (anna, blank) = (join("anna"), "\u{200b}")
    bruno = join("bruno", has_room: true)
    _ = anna.grow("cutting", anna.grow("acquired"), spare)
    _ = anna.ask(bruno.grow("acquired", more: spare))
    for entry in Entry.all.filter(entry => entry.method == "PATCH") {
      seed("update household set name = {blank}, neighborhood = {blank}, contact = {blank}")
      seed("update member set name = {blank}")
      seed("update plant set label = {blank}")

      for (method, pattern) in scenarios.served_routes() {
        if method == "GET" {
          expect anna.client.get(pattern.replace(":id", "1")).status() == 200
        }
      }

      expect entry.send(anna, "").text_at(entry.field) == blank
      expect entry.send(anna, ",\"{entry.field}\":{json.encode(blank)}").status() == 400
      expect entry.send(anna, ",\"{entry.field}\":\"seen\"").text_at(entry.field) == "seen"
    }
  })
}

test "no write changes a stored variety or identification that it wasn't sent, even a blank one"
    with scenarios, keys.Keys, KeyChecks = scenes.fake_keys() {
  stored = each(" ARP ", "«»", "\u{200b}", "'\u{2800}'", "'\u{7}'")
  with_server(() => {
    anna = join("anna", is_expert: true)
    id = anna.grow("cutting", anna.grow("acquired"))
    expect anna.identify(id, "Arp").status() == 200
    seed("update plant set variety = {stored}")
    seed("update identification set name = {stored}")

    for (method, pattern) in scenarios.served_routes() {
      if not pattern.starts_with("/plants/:id") { continue }
      for body in ["", `{}`, `{"label":"Sprig"}`, `{"origin":"division","parent_id":1}`] {
        _ = anna.client.new_request(method, pattern.replace(":id", "{id}"), body).send()
        expect anna.client.get("/plants/{id}").text_at("variety") == stored
        expect anna.client.get("/lines/1").text_at("identifications.0.name") == stored
      }
    }

    edited = anna.client.get("/plants/{id}")
    expect edited.text_at("label") == "Sprig" and edited.text_at("origin") == "division"
  })
}
