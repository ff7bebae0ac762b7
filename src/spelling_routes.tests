// What the routes make of spellings and of blank text. spelling.tests has the rules by themselves.
import json
import keys
import server/scenarios
import ./scenes {
  Pair, Person, Trio, bad_field_in, ids_at, ids_in, join, look_up, organizer, seed, spare,
  with_server,
}
import ./spelling { Filler }

with scenarios
with keys.Keys, KeyChecks = scenes.fake_keys()

// ## Two spellings of one name

fn expect_one_name(line_id: Int, name: Str) {
  report = look_up("/lines/{line_id}")
  expect report.text_at("identified_as") == name and report.int_at("names.size") == 1
  expect report.json_at("has_clash") == "false"
  expect look_up("/lines?has_clash=true").json_at("items") == "[]"
}

test "a name that was pasted with an unseen mark, or in other quotes, isn't a clash" {
  with_server(() => {
    (anna, elena) = (join("anna", is_expert: true), join("elena", is_expert: true))
    mother = anna.grow("acquired")
    _ = anna.identify(mother, "Tuscan Blue")
    for pasted in [
      "\u{200e}Tuscan Blue",
      "Tus\u{ad}can\u{200b}Blue",
      "`Tuscan Blue´",
      "\u{ff02}Tuscan Blue\u{ff02}",
    ] {
      expect elena.identify(mother, pasted).status() == 200
      expect anna.client.get("/plants/{mother}").json_at("line")
        == `{"safety":"at_risk","identified_as":"Tuscan Blue","has_clash":false}`
    }
  })
}

test "a hybrid is one name, whether it's typed with × or with x" {
  with_server(() => {
    (rossi, conti, galli) =
      (join("Rossi"), join("Conti", is_expert: true), join("Galli", is_expert: true))
    mint = rossi.grow("acquired", more: `"variety":"MENTHA X PIPERITA"`)
    cutting = conti.grow("cutting", mint)
    _ = conti.identify(mint, "Mentha × piperita")
    _ = galli.identify(cutting, "Mentha x piperita")
    path = "/lines/{mint}"

    report = rossi.client.get(path)
    expect report.json_at("has_clash") == "false" and report.int_at("names.size") == 1
    expect report.text_at("identified_as") == "Mentha × piperita"
    expect report.text_at("identifications.0.name") == "Mentha × piperita"
    expect report.text_at("identifications.1.name") == "Mentha x piperita"

    for (variety, has_clash) in [("Mentha ×piperita", false), ("Mentha piperita", true)] {
      renamed = conti.client.patch("/plants/{cutting}", "\{\"variety\":\"{variety}\"}")
      expect renamed.text_at("variety") == variety
      expect rossi.client.get(path).json_at("has_clash") == "{has_clash}"
      expect ids_in(rossi.client.get("/lines?has_clash={has_clash}")) == [mint]
    }
  })
}

test "a Turkish name agrees with itself in capitals, but not without its other accents" {
  with_server(() => {
    Pair { rossi, conti, a, b } = Pair()
    for (name, other) in [
      ("Kırmızı reyhan", "KIRMIZI REYHAN"),
      ("Kırmızı reyhan", "Kirmizi reyhan"),
      ("İzmir kekiği", "izmir kekiği"),
      ("İzmir kekiği", "İZMİR KEKİĞİ"),
      ("İzmir kekiği", "i\u{307}zmir kekiği"),
    ] {
      expect rossi.identify(a, name).status() == 200 and conti.identify(b, other).status() == 200
      expect_one_name(a, name)
    }

    expect conti.identify(b, "izmir kekigi").status() == 200
    expect look_up("/plants/{a}").json_at("line")
      == `{"safety":"safe","identified_as":null,"has_clash":true}`
  })
}

test "an empty Braille cell or a control character makes no second name, and no name by itself" {
  with_server(() => {
    Pair { rossi, conti, a, b } = Pair()
    expect rossi.identify(a, "Arp").status() == 200
    for unseen in ["\u{2800}", "\u{1a}", "\u{1f}", "\u{7f}", "\u{92}"] {
      expect conti.identify(b, "Arp{unseen}").text_at("name") == "Arp{unseen}"
      expect_one_name(a, "Arp")
    }

    for blank in ["'\u{2800}'", "'\u{7}'"] {
      variety = "\"variety\":{json.encode(blank)}"
      expect bad_field_in(conti.identify(b, blank)) == "name"
      expect bad_field_in(conti.record("acquired", more: variety)) == "variety"
      expect bad_field_in(conti.client.patch("/plants/{b}", "\{{variety}}")) == "variety"
    }
  })
}

fn Person.move_to(self, neighborhood: Str) {
  body = json.object().put("neighborhood", neighborhood).finish()
  expect @client.patch("/households/{@household_id}", body).status() == 200
}

test "a neighbor comes first, however the neighborhood's apostrophe and spaces are typed" {
  with_server(() => {
    rossi = join("Rossi", "Sant'Ambrogio", is_expert: true)
    _ = (join("Conti", is_expert: true), join("Galli"))
    path = "/lines/{rossi.grow("acquired")}/new-keepers"
    far = List.filled_by(12, at => join("H{at + 1}", "Isola", has_room: true).household_id)
    neri = join("Neri", "Sant’Ambrogio", has_room: true)
    neri_first = [neri.household_id] + far[..9]
    expect ids_at(path, "household.id") == neri_first

    for (keepers, typed, is_near) in [
      ("Sant'Ambrogio", "Sant’Ambrogio", true),
      ("Sant'Ambrogio", "sant' ambrogio", true),
      ("Sant'Ambrogio", "Sant'Ambrogio\u{200b}", true),
      ("Sant'Ambrogio", "San Ambrogio", false),
      ("Città Studi", "Città  Studi", true),
      ("Città Studi", "Città\u{a0}Studi", true),
      ("Città Studi", "Citta Studi", false),
    ] {
      rossi.move_to(keepers)
      neri.move_to(typed)
      found = look_up(path)
      expect ids_in(found, "household.id") == if is_near { neri_first } else { far[..10] }
      expect found.json_at("items.0.is_near_keeper") == "{is_near}"
      if is_near {
        expect found.text_at("items.0.household.neighborhood") == typed
      }
    }
  })
}

// ## Blank text that's sent

test "every route that takes a variety refuses one that's only filler, and no other" {
  with_server(() => {
    anna = join("anna", is_expert: true)
    id = anna.grow("acquired")
    for filler in Filler.all.map(one => copy one.typed) + ["\u{200b}", "\u{ad}"] {
      for piece in ["", "7"] {
        name = filler + piece + filler
        variety = "\"variety\":{json.encode(name)}"
        statuses = [
          anna.record("acquired", more: variety).status(),
          anna.client.patch("/plants/{id}", "\{{variety}}").status(),
          anna.identify(id, name).status(),
        ]

        expect statuses == if piece == "" { [400, 400, 400] } else { [201, 200, 200] }
      }
    }
  })
}

test "a blank name neither names a line nor flags it, however it's typed" {
  with_server(() => {
    anna = join("anna", is_expert: true)
    mother = anna.grow("acquired", more: `"variety":"Arp"`)
    expect anna.identify(mother, `""`).status() == 400
    expect anna.record("cutting", mother, `"variety":"\u200b"`).status() == 400
    expect anna.client.get("/plants/{mother}").json_at("line")
      == `{"safety":"at_risk","identified_as":null,"has_clash":false}`
  })
}

// Each route that saves a short text, with the rest of a body that it accepts.
table Entry        | method: Str | path: Str       | field: Str     | rest: Str {
  new_name         | "POST"      | "/households"   | "name"         | `"neighborhood":"a","contact":"a"`
  new_neighborhood | "POST"      | "/households"   | "neighborhood" | `"name":"a","contact":"a"`
  new_contact      | "POST"      | "/households"   | "contact"      | `"name":"a","neighborhood":"a"`
  new_member       | "POST"      | "/members"      | "name"         | `"household_id":1`
  new_label        | "POST"      | "/plants"       | "label"        | `"origin":"acquired"`
  own_name         | "PATCH"     | "/households/1" | "name"         | `"has_room":true`
  neighborhood     | "PATCH"     | "/households/1" | "neighborhood" | `"has_room":true`
  contact          | "PATCH"     | "/households/1" | "contact"      | `"has_room":true`
  member           | "PATCH"     | "/members/1"    | "name"         | `"is_expert":true`
  label            | "PATCH"     | "/plants/1"     | "label"        | `"can_spare":true`
}

// `more` is further members of the body, each after a comma.
fn Entry.send(self, member: Person, more: Str) -> scenarios.Reply {
  is_for_organizer = @path == "/households" or @path.starts_with("/members")
  client = if is_for_organizer { organizer() } else { member.client }
  client.new_request(@method, @path, "\{{@rest}{more}}").send()
}

test "every route that takes a short text refuses one that can't be seen, and no other" {
  with_server(() => {
    anna = join("anna")
    _ = anna.grow("acquired")
    for entry in Entry.all {
      for blank in ["", " \u{a0}", "\u{200b}", " \u{ad}", "\u{feff}\t\u{3164}", "\u{7}\u{2800}"] {
        refused = entry.send(anna, ",\"{entry.field}\":{json.encode(blank)}")
        expect bad_field_in(refused) == entry.field

        // A quotation mark can be seen, though it wouldn't make a variety.
        typed = "{blank}'{blank}"
        expect entry.send(anna, ",\"{entry.field}\":{json.encode(typed)}").text_at(entry.field)
          == typed
      }

      missing = entry.send(anna, ",\"{entry.field}\":null")
      expect bad_field_in(missing) == entry.field
    }
  })
}

test "a contact, a label or a member's name can't be invisible" {
  with_server(() => {
    rossi = join("Rossi")
    path = "/households/{rossi.household_id}"
    for (field, refused) in [
      ("contact", rossi.client.patch(path, `{"contact":"\u200b"}`)),
      ("label", rossi.client.post("/plants", `{"label":" \u00ad","origin":"acquired"}`)),
      ("name", organizer().post("/members", `{"household_id":1,"name":"\u200b"}`)),
    ] {
      expect bad_field_in(refused) == field
    }

    expect rossi.client.get(path).text_at("contact") == "Rossi@example.org"
    accepted = rossi.client.post("/plants", `{"label":"Menta\u200b","origin":"acquired"}`)
    expect accepted.status() == 201 and accepted.text_at("label") == "Menta\u{200b}"
  })
}

// ## Text that was stored under looser rules

test "invisible text that's already stored fails no read, and blocks no edit of another field" {
  with_server(() => {
    (anna, blank) = (join("anna"), "\u{200b}")
    bruno = join("bruno", has_room: true)
    _ = anna.grow("cutting", anna.grow("acquired"), spare)
    _ = anna.ask(bruno.grow("acquired", more: spare))
    for entry in Entry.all.filter(entry => entry.method == "PATCH") {
      seed("update household set name = {blank}, neighborhood = {blank}, contact = {blank}")
      seed("update member set name = {blank}")
      seed("update plant set label = {blank}")

      for (method, pattern) in scenarios.served_routes() {
        if method == "GET" {
          expect anna.client.get(pattern.replace(":id", "1")).status() == 200
        }
      }

      expect entry.send(anna, "").text_at(entry.field) == blank
      expect entry.send(anna, ",\"{entry.field}\":{json.encode(blank)}").status() == 400
      expect entry.send(anna, ",\"{entry.field}\":\"seen\"").text_at(entry.field) == "seen"
    }
  })
}

test "no write changes a stored variety or identification that it wasn't sent, even a blank one" {
  stored = each(" ARP ", "«»", "\u{200b}", "'\u{2800}'", "'\u{7}'")
  with_server(() => {
    anna = join("anna", is_expert: true)
    id = anna.grow("cutting", anna.grow("acquired"))
    expect anna.identify(id, "Arp").status() == 200
    seed("update plant set variety = {stored}")
    seed("update identification set name = {stored}")

    for (method, pattern) in scenarios.served_routes() {
      if not pattern.starts_with("/plants/:id") { continue }
      for body in ["", `{}`, `{"label":"Sprig"}`, `{"origin":"division","parent_id":1}`] {
        _ = anna.client.new_request(method, pattern.replace(":id", "{id}"), body).send()
        expect anna.client.get("/plants/{id}").text_at("variety") == stored
        expect anna.client.get("/lines/1").text_at("identifications.0.name") == stored
      }
    }

    edited = anna.client.get("/plants/{id}")
    expect edited.text_at("label") == "Sprig" and edited.text_at("origin") == "division"
  })
}

test "a household that was saved with an invisible contact is listed, and can mend it" {
  with_server(() => {
    rossi = join("Rossi")
    path = "/households/{rossi.household_id}"
    seed("update household set contact = chr(8203)")
    expect rossi.client.get("/households").text_at("items.0.contact") == "\u{200b}"
    expect rossi.client.patch(path, `{"has_room":true}`).status() == 200
    expect rossi.client.patch(path, `{"contact":"rossi@example.org"}`).status() == 200
    expect rossi.client.get(path).text_at("contact") == "rossi@example.org"
  })
}

test "a plant that was saved with a blank variety can still be edited, and keeps it" {
  with_server(() => {
    anna = join("anna")
    id = anna.grow("acquired")
    seed("update plant set variety = '«»' where id = {id}")
    expect anna.client.patch("/plants/{id}", `{"can_spare":true}`).text_at("variety") == "«»"
    expect anna.client.get("/plants/{id}").text_at("variety") == "«»"
    expect anna.client.patch("/plants/{id}", `{"variety":null}`).json_at("variety") == "null"
  })
}

test "a piece doesn't inherit a blank variety that was stored" {
  with_server(() => {
    Trio { rossi, conti, a, .. } = Trio()
    seed("update plant set variety = '«»' where id = {a}")
    expect look_up("/plants/{rossi.receive(rossi.get_promise(conti, a))}").json_at("variety")
      == "null"
  })
}

test "a request that was stored with a blank label is received, and its piece has that label" {
  with_server(() => {
    Trio { rossi, a, .. } = Trio()
    (id, blank) = (rossi.ask(a), "\u{200b}")
    seed("update request set status = 'promised', label = {blank} where id = {id}")
    expect look_up("/plants/{rossi.receive(id)}").text_at("label") == blank
  })
}

test "names that were stored with those characters agree, and a blank one blocks nothing" {
  with_server(() => {
    Pair { rossi, conti, a, b } = Pair()
    _ = (rossi.identify(a, "Arp"), conti.identify(b, "Arp"))
    c = conti.grow("acquired", more: spare)
    (padded, blank) = ("Arp\u{2800}", "'\u{2800}'")
    seed("update identification set name = {padded} where plant_id = {b}")
    seed("update plant set variety = {blank} where id = {c}")

    expect_one_name(a, "Arp")
    expect look_up("/plants/{c}").text_at("variety") == blank
    edited = conti.client.patch("/plants/{c}", `{"label":"Sprig"}`)
    expect edited.text_at("label") == "Sprig" and edited.text_at("variety") == blank
    piece = rossi.receive(rossi.get_promise(conti, c))
    expect look_up("/plants/{piece}").json_at("variety") == "null"
  })
}
