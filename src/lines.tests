import keys
import server/scenarios
import ./scenes { Pair, ids_in, join, join_household, look_up, with_server }

with scenarios
with keys.Keys, KeyChecks = scenes.fake_keys()

test "a line's safety counts households, and not pots or members" {
  with_server(() => {
    (anna, bruno) = (join("anna"), join("bruno"))
    partner = join_household("aldo", anna.household_id)
    mother = anna.grow("acquired")
    pots = [mother, anna.grow("cutting", mother), partner.grow("division", mother)]
    _ = bruno.grow("sowing", mother)
    path = "/lines/{mother}"

    crowded = anna.client.get(path)
    expect crowded.text_at("safety") == "at_risk" and crowded.int_at("living_plants") == 3
    expect crowded.json_at("keepers") == "[{anna.household_id}]"

    cutting = bruno.grow("cutting", mother)
    expect anna.client.get(path).text_at("safety") == "safe"
    for pot in pots { anna.lose(pot) }
    expect anna.client.get(path).json_at("keepers") == "[{bruno.household_id}]"
    bruno.lose(cutting)
    expect anna.client.get(path).text_at("safety") == "lost"
    expect anna.client.get("/lines/{cutting}").status() == 404
  })
}

test "lines are listed by their safety, a page at a time" {
  with_server(() => {
    (anna, bruno) = (join("anna"), join("bruno"))
    [rare, common, gone, rarer] = List.filled_by(4, _ => anna.grow("acquired")) else panic("four")
    _ = anna.grow("cutting", rare)
    _ = bruno.grow("cutting", common)
    anna.lose(gone)

    expect ids_in(anna.client.get("/lines")) == [rare, common, gone, rarer]
    expect ids_in(anna.client.get("/lines?safety=safe")) == [common]
    expect ids_in(anna.client.get("/lines?safety=lost")) == [gone]

    first = anna.client.get("/lines?safety=at_risk&limit=1&after=")
    second = anna.client.get("/lines?safety=at_risk&after={first.text_at("next")}")
    expect ids_in(first) == [rare] and ids_in(second) == [rarer]
  })
}

test "copies that go by different names are flagged, until they agree" {
  with_server(() => {
    (anna, elena) = (join("anna"), join("elena", is_expert: true))
    mother = anna.grow("acquired", more: `"variety":"Tuscan Blue"`)
    respelled = anna.grow("cutting", mother, `"variety":" ‘tuscan  blue’"`)
    unnamed = anna.grow("cutting", mother)
    _ = anna.grow("sowing", mother, `"variety":"Gorizia"`)
    flag = "line.has_clash"
    expect anna.client.get("/plants/{unnamed}").json_at(flag) == "false"

    _ = elena.identify(unnamed, "Arp")
    expect anna.client.get("/plants/{unnamed}").json_at(flag) == "true"
    report = anna.client.get("/lines/{mother}")
    expect report.text_at("identified_as") == "Arp"
    expect report.json_at("names.0") == `{"name":"Arp","expert_ids":[2],"plant_ids":[]}`
    expect report.json_at("names.1") == `{"name":"Tuscan Blue","expert_ids":[],"plant_ids":[1,2]}`

    _ = anna.client.patch("/plants/{mother}", `{"variety":"Arp"}`)
    expect anna.client.get("/plants/{unnamed}").json_at(flag) == "true"
    anna.lose(respelled)
    expect anna.client.get("/plants/{unnamed}").json_at(flag) == "false"
  })
}

test "a page of clashes skips the lines whose names only differ in spelling" {
  with_server(() => {
    anna = join("anna")
    founders = ["ARP", "Gorizia", "arp", "Gorizia"].map(other => {
      mother = anna.grow("acquired", more: `"variety":"Arp"`)
      _ = anna.grow("cutting", mother, "\"variety\":\"{other}\"")
      mother
    })

    first = anna.client.get("/lines?has_clash=true&limit=1")
    second = anna.client.get("/lines?has_clash=true&limit=1&after={first.text_at("next")}")
    expect ids_in(first) == [founders[1]]
    expect ids_in(second) == [founders[3]]
    expect ids_in(anna.client.get("/lines?has_clash=false")) == [founders[0], founders[2]]
  })
}

test "a page of clashes looks past more than a hundred lines that only seem to clash" {
  with_server(() => {
    Pair { rossi, .. } = Pair()
    founders = List.filled_by(122, at => {
      mother = rossi.grow("acquired", more: `"variety":"Arp"`)
      _ = rossi.grow(
        "cutting",
        mother,
        if at < 120 { `"variety":"ARP"` } else { `"variety":"Gorizia"` },
      )
      mother
    })

    first = look_up("/lines?has_clash=true&limit=1")
    second = look_up("/lines?has_clash=true&limit=1&after={first.text_at("next")}")
    expect ids_in(first) == [founders[120]] and ids_in(second) == [founders[121]]
    expect not second.body.contains(`"next":`)
  })
}
