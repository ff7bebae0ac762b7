import json
import keys
import server/scenarios
import ./scenes {
  Pair, bad_field_in, ids_in, join, join_household, look_up, seed, spare, with_server,
}

with scenarios
with keys.Keys, KeyChecks = scenes.fake_keys()

test "a line's safety counts households, and not pots or members" {
  with_server(() => {
    (anna, bruno) = (join("anna"), join("bruno"))
    partner = join_household("aldo", anna.household_id)
    mother = anna.grow("acquired")
    pots = [mother, anna.grow("cutting", mother), partner.grow("division", mother)]
    _ = bruno.grow("sowing", mother)
    path = "/lines/{mother}"

    crowded = anna.client.get(path)
    expect crowded.text_at("safety") == "at_risk" and crowded.int_at("living_plants") == 3
    expect crowded.json_at("keepers") == "[{anna.household_id}]"

    cutting = bruno.grow("cutting", mother)
    expect anna.client.get(path).text_at("safety") == "safe"
    for pot in pots { anna.lose(pot) }
    expect anna.client.get(path).json_at("keepers") == "[{bruno.household_id}]"
    bruno.lose(cutting)
    expect anna.client.get(path).text_at("safety") == "lost"
    expect anna.client.get("/lines/{cutting}").status() == 404
  })
}

test "lines are listed by their safety, a page at a time" {
  with_server(() => {
    (anna, bruno) = (join("anna"), join("bruno"))
    [rare, common, gone, rarer] = List.filled_by(4, _ => anna.grow("acquired")) else panic("four")
    _ = anna.grow("cutting", rare)
    _ = bruno.grow("cutting", common)
    anna.lose(gone)

    expect ids_in(anna.client.get("/lines")) == [rare, common, gone, rarer]
    expect ids_in(anna.client.get("/lines?safety=safe")) == [common]
    expect ids_in(anna.client.get("/lines?safety=lost")) == [gone]

    first = anna.client.get("/lines?safety=at_risk&limit=1&after=")
    second = anna.client.get("/lines?safety=at_risk&after={first.text_at("next")}")
    expect ids_in(first) == [rare] and ids_in(second) == [rarer]
  })
}

test "copies that go by different names are flagged, until they agree" {
  with_server(() => {
    (anna, elena) = (join("anna"), join("elena", is_expert: true))
    mother = anna.grow("acquired", more: `"variety":"Tuscan Blue"`)
    respelled = anna.grow("cutting", mother, `"variety":" ‘tuscan  blue’"`)
    unnamed = anna.grow("cutting", mother)
    _ = anna.grow("sowing", mother, `"variety":"Gorizia"`)
    flag = "line.has_clash"
    expect anna.client.get("/plants/{unnamed}").json_at(flag) == "false"

    _ = elena.identify(unnamed, "Arp")
    expect anna.client.get("/plants/{unnamed}").json_at(flag) == "true"
    report = anna.client.get("/lines/{mother}")
    expect report.text_at("identified_as") == "Arp"
    expect report.json_at("names.0") == `{"name":"Arp","expert_ids":[2],"plant_ids":[]}`
    expect report.json_at("names.1") == `{"name":"Tuscan Blue","expert_ids":[],"plant_ids":[1,2]}`

    _ = anna.client.patch("/plants/{mother}", `{"variety":"Arp"}`)
    expect anna.client.get("/plants/{unnamed}").json_at(flag) == "true"
    anna.lose(respelled)
    expect anna.client.get("/plants/{unnamed}").json_at(flag) == "false"
  })
}

test "a name that was pasted with an unseen mark, or in other quotes, isn't a clash" {
  with_server(() => {
    (anna, elena) = (join("anna", is_expert: true), join("elena", is_expert: true))
    mother = anna.grow("acquired")
    _ = anna.identify(mother, "Tuscan Blue")
    for pasted in [
      "\u{200e}Tuscan Blue",
      "Tus\u{ad}can\u{200b}Blue",
      "`Tuscan Blue´",
      "\u{ff02}Tuscan Blue\u{ff02}",
    ] {
      expect elena.identify(mother, pasted).status() == 200
      expect anna.client.get("/plants/{mother}").json_at("line")
        == `{"safety":"at_risk","identified_as":"Tuscan Blue","has_clash":false}`
    }
  })
}

test "a hybrid is one name, whether it's typed with × or with x" {
  with_server(() => {
    (rossi, conti, galli) =
      (join("Rossi"), join("Conti", is_expert: true), join("Galli", is_expert: true))
    mint = rossi.grow("acquired", more: `"variety":"MENTHA X PIPERITA"`)
    cutting = conti.grow("cutting", mint)
    _ = conti.identify(mint, "Mentha × piperita")
    _ = galli.identify(cutting, "Mentha x piperita")
    path = "/lines/{mint}"

    report = rossi.client.get(path)
    expect report.json_at("has_clash") == "false" and report.int_at("names.size") == 1
    expect report.text_at("identified_as") == "Mentha × piperita"
    expect report.text_at("identifications.0.name") == "Mentha × piperita"
    expect report.text_at("identifications.1.name") == "Mentha x piperita"

    for (variety, has_clash) in [("Mentha ×piperita", false), ("Mentha piperita", true)] {
      renamed = conti.client.patch("/plants/{cutting}", "\{\"variety\":\"{variety}\"}")
      expect renamed.text_at("variety") == variety
      expect rossi.client.get(path).json_at("has_clash") == "{has_clash}"
      expect ids_in(rossi.client.get("/lines?has_clash={has_clash}")) == [mint]
    }
  })
}

test "a blank name neither names a line nor flags it, however it's typed" {
  with_server(() => {
    anna = join("anna", is_expert: true)
    mother = anna.grow("acquired", more: `"variety":"Arp"`)
    expect anna.identify(mother, `""`).status() == 400
    expect anna.record("cutting", mother, `"variety":"\u200b"`).status() == 400
    expect anna.client.get("/plants/{mother}").json_at("line")
      == `{"safety":"at_risk","identified_as":null,"has_clash":false}`
  })
}

fn expect_one_name(line_id: Int, name: Str) {
  report = look_up("/lines/{line_id}")
  expect report.text_at("identified_as") == name and report.int_at("names.size") == 1
  expect report.json_at("has_clash") == "false"
  expect look_up("/lines?has_clash=true").json_at("items") == "[]"
}

test "an empty Braille cell or a control character makes no second name, and no name by itself" {
  with_server(() => {
    Pair { rossi, conti, a, b } = Pair()
    expect rossi.identify(a, "Arp").status() == 200
    for unseen in ["\u{2800}", "\u{1a}", "\u{1f}", "\u{7f}", "\u{92}"] {
      expect conti.identify(b, "Arp{unseen}").text_at("name") == "Arp{unseen}"
      expect_one_name(a, "Arp")
    }

    for blank in ["'\u{2800}'", "'\u{7}'"] {
      variety = "\"variety\":{json.encode(blank)}"
      expect bad_field_in(conti.identify(b, blank)) == "name"
      expect bad_field_in(conti.record("acquired", more: variety)) == "variety"
      expect bad_field_in(conti.client.patch("/plants/{b}", "\{{variety}}")) == "variety"
    }
  })
}

test "names that were stored with those characters agree, and a blank one blocks nothing" {
  with_server(() => {
    Pair { rossi, conti, a, b } = Pair()
    _ = (rossi.identify(a, "Arp"), conti.identify(b, "Arp"))
    c = conti.grow("acquired", more: spare)
    (padded, blank) = ("Arp\u{2800}", "'\u{2800}'")
    seed("update identification set name = {padded} where plant_id = {b}")
    seed("update plant set variety = {blank} where id = {c}")

    expect_one_name(a, "Arp")
    expect look_up("/plants/{c}").text_at("variety") == blank
    edited = conti.client.patch("/plants/{c}", `{"label":"Sprig"}`)
    expect edited.text_at("label") == "Sprig" and edited.text_at("variety") == blank
    piece = rossi.receive(rossi.get_promise(conti, c))
    expect look_up("/plants/{piece}").json_at("variety") == "null"
  })
}

test "a Turkish name agrees with itself in capitals, but not without its other accents" {
  with_server(() => {
    Pair { rossi, conti, a, b } = Pair()
    for (name, other) in [
      ("Kırmızı reyhan", "KIRMIZI REYHAN"),
      ("Kırmızı reyhan", "Kirmizi reyhan"),
      ("İzmir kekiği", "izmir kekiği"),
      ("İzmir kekiği", "İZMİR KEKİĞİ"),
      ("İzmir kekiği", "i\u{307}zmir kekiği"),
    ] {
      expect rossi.identify(a, name).status() == 200 and conti.identify(b, other).status() == 200
      expect_one_name(a, name)
    }

    expect conti.identify(b, "izmir kekigi").status() == 200
    expect look_up("/plants/{a}").json_at("line")
      == `{"safety":"safe","identified_as":null,"has_clash":true}`
  })
}

test "a page of clashes skips the lines whose names only differ in spelling" {
  with_server(() => {
    anna = join("anna")
    founders = ["ARP", "Gorizia", "arp", "Gorizia"].map(other => {
      mother = anna.grow("acquired", more: `"variety":"Arp"`)
      _ = anna.grow("cutting", mother, "\"variety\":\"{other}\"")
      mother
    })

    first = anna.client.get("/lines?has_clash=true&limit=1")
    second = anna.client.get("/lines?has_clash=true&limit=1&after={first.text_at("next")}")
    expect ids_in(first) == [founders[1]]
    expect ids_in(second) == [founders[3]]
    expect ids_in(anna.client.get("/lines?has_clash=false")) == [founders[0], founders[2]]
  })
}

test "a page of clashes looks past more than a hundred lines that only seem to clash" {
  with_server(() => {
    Pair { rossi, .. } = Pair()
    founders = List.filled_by(122, at => {
      mother = rossi.grow("acquired", more: `"variety":"Arp"`)
      _ = rossi.grow(
        "cutting",
        mother,
        if at < 120 { `"variety":"ARP"` } else { `"variety":"Gorizia"` },
      )
      mother
    })

    first = look_up("/lines?has_clash=true&limit=1")
    second = look_up("/lines?has_clash=true&limit=1&after={first.text_at("next")}")
    expect ids_in(first) == [founders[120]] and ids_in(second) == [founders[121]]
    expect not second.body.contains(`"next":`)
  })
}
