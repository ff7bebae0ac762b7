import keys
import server/scenarios { wait }
import ./scenes {
  Pair, bad_field_in, conflict_in, join, join_household, look_up, race, spare, with_server,
}

with scenarios
with keys.Keys, KeyChecks = scenes.fake_keys()

test "only its own household changes a plant" {
  with_server(() => {
    (anna, bruno) = (join("anna"), join("bruno"))
    partner = join_household("aldo", anna.household_id)
    path = "/plants/{anna.grow("acquired", more: `"variety":"Arp"`)}"
    expect bruno.client.patch(path, `{"can_spare":true}`).status() == 404
    expect bruno.client.put("{path}/death", `{}`).status() == 404
    expect bruno.client.delete("{path}/death").status() == 404

    expect partner.client.patch(path, `{"can_spare":true}`).text_at("variety") == "Arp"
    expect partner.client.patch(path, `{"variety":null}`).json_at("variety") == "null"
    expect bruno.client.get("/plants?can_spare=true").int_at("items.size") == 1
    expect bruno.client.get("/plants?can_spare=false").int_at("items.size") == 0
  })
}

test "another household's edit gets 404 first, but its death or correction may get 400 first" {
  with_server(() => {
    Pair { conti, a, .. } = Pair()
    path = "/plants/{a}"
    before = look_up(path).body
    expect conti.client.patch(path, `{"label":""}`).status() == 404
    expect bad_field_in(conti.client.put("{path}/death", `{"died_on":"2999-01-01"}`)) == "died_on"
    expect bad_field_in(conti.correct(a, "grafting")) == "origin"
    expect conti.correct(a, "cutting").status() == 404
    expect look_up(path).body == before
  })
}

test "an edit keeps a date that it leaves out, and a null clears only what's optional" {
  with_server(() => {
    anna = join("anna")
    path = "/plants/{anna.grow("acquired", more: `"started_on":"2026-05-10"`)}"
    expect anna.client.patch(path, `{"label":"Menta"}`).text_at("started_on") == "2026-05-10"
    expect bad_field_in(anna.client.patch(path, `{"can_spare":null}`)) == "can_spare"
    cleared = anna.client.patch(path, `{"started_on":null}`)
    expect cleared.json_at("started_on") == "null" and cleared.text_at("label") == "Menta"
  })
}

test "a dead plant has nothing to spare, and its death can be undone" {
  with_server(() => {
    anna = join("anna")
    id = anna.grow("acquired", more: spare)
    path = "/plants/{id}"
    dead = anna.client.put("{path}/death", `{}`)
    expect dead.text_at("died_on") == "2027-03-01" and dead.json_at("can_spare") == "false"
    expect conflict_in(anna.client.patch(path, `{"can_spare":true}`)) == "not_alive"
    expect anna.client.get("/plants?status=alive").int_at("items.size") == 0

    wait(24h)
    expect anna.client.put("{path}/death", `{}`).text_at("died_on") == "2027-03-01"
    expect anna.revive(id).json_at("died_on") == "null"
    expect anna.client.get("/plants?status=alive").int_at("items.size") == 1
  })
}

test "a plant dies between its start and today" {
  with_server(() => {
    anna = join("anna")
    path = "/plants/{anna.grow("acquired", more: `"started_on":"2026-05-10"`)}"
    expect anna.client.put("{path}/death", `{"died_on":"2027-03-02"}`).status() == 400
    expect conflict_in(anna.client.put("{path}/death", `{"died_on":"2026-05-09"}`))
      == "dates_out_of_order"
    expect anna.client.put("{path}/death", `{"died_on":"2026-05-10"}`).status() == 200
    expect conflict_in(anna.client.patch(path, `{"started_on":"2026-05-11"}`))
      == "dates_out_of_order"
    expect anna.client.patch(path, `{"started_on":"2027-03-02"}`).status() == 400
  })
}

test "a dead plant keeps the last day that it was given, and stays dead when it's edited" {
  with_server(() => {
    Pair { rossi, a, .. } = Pair()
    path = "/plants/{a}"
    for death in [`{"died_on":"2026-06-01"}`, `{"died_on":"2026-05-20"}`, `{}`] {
      expect rossi.client.put("{path}/death", death).status() == 200
    }

    expect look_up(path).text_at("died_on") == "2026-05-20"
    expect rossi.client.patch(path, `{"label":"Nonna's","variety":"Gorizia"}`).status() == 200
    expect look_up(path).text_at("status") == "dead"
    line = look_up("/lines/{a}")
    expect line.text_at("label") == "Nonna's" and line.json_at("names") == "[]"
  })
}

test "undoing the death of a plant that never died leaves it alive and spare" {
  with_server(() => {
    Pair { conti, b, .. } = Pair()
    for plant in [conti.revive(b), look_up("/plants/{b}")] {
      expect plant.text_at("status") == "alive" and plant.json_at("can_spare") == "true"
    }
  })
}

test "a plant that's offered just as it dies isn't left on offer" {
  with_server(() => {
    anna = join("anna")
    partner = join_household("aldo", anna.household_id)
    id = anna.grow("acquired")
    path = "/plants/{id}"
    (offer, _) = race(() => partner.client.patch(path, `{"can_spare":true}`), () => anna.lose(id))
    expect offer.status() == 200 or conflict_in(offer) == "not_alive"
    after = anna.client.get(path)
    expect after.text_at("status") == "dead" and after.json_at("can_spare") == "false"
  })
}
