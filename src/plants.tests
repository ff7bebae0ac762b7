import keys
import tasks
import server/scenarios { wait }
import ./scenes {
  Pair, Person, bad_field_in, conflict_in, correct_as, ids_in, join, join_household, look_up,
  organizer, race, refusal_of, rooting, seed, spare, with_server,
}

with scenarios
with keys.Keys, KeyChecks = scenes.fake_keys()

test "a cutting or a division joins its parent's line, and a seedling founds one" {
  with_server(() => {
    (anna, bruno) = (join("anna"), join("bruno"))
    mother = anna.grow("acquired")
    cutting = bruno.grow("cutting", mother)
    division = anna.grow("division", cutting)
    seedling = bruno.grow("sowing", mother)
    from_packet = anna.grow("sowing")
    _ = anna.grow("cutting", seedling)

    expect ids_in(anna.client.get("/plants"), "line_id")
      == [mother, mother, mother, seedling, from_packet, seedling]
    listed = anna.client.get("/plants?line_id={mother}&household_id={anna.household_id}")
    expect ids_in(listed) == [mother, division]
    expect ids_in(anna.client.get("/plants?parent_id={mother}")) == [cutting, seedling]
    expect anna.client.get("/plants/{cutting}").int_at("household_id") == bruno.household_id
    expect anna.client.get("/plants/99").status() == 404
  })
}

test "a plant's parent has to fit its origin" {
  with_server(() => {
    anna = join("anna")
    mother = anna.grow("acquired")
    for refused in [
      anna.record("cutting"),
      anna.record("division"),
      anna.record("acquired", mother),
      anna.record("cutting", 99),
      anna.record("sowing", 99),
    ] {
      expect bad_field_in(refused) == "parent_id"
    }
  })
}

test "a plant can't start after today, in Milan" {
  with_server(() => {
    anna = join("anna")
    tomorrow = `"started_on":"2027-03-02"`
    expect bad_field_in(anna.record("acquired", more: tomorrow)) == "started_on"
    wait(14h + 30m)  // It's now 23:30 in London.
    expect anna.record("acquired", more: tomorrow).text_at("started_on") == "2027-03-02"
  })
}

test "a new plant is refused for its date, then rooting, then its parent, then being spared" {
  with_server(() => {
    Pair { rossi, a, .. } = Pair()
    both = "{rooting},{spare}"
    expect bad_field_in(rossi.record("sowing", 99, `"started_on":"2999-01-01",` + both))
      == "started_on"
    expect bad_field_in(rossi.record("sowing", 99, both)) == "is_rooting"
    expect bad_field_in(rossi.record("cutting", 99, both)) == "parent_id"
    expect conflict_in(rossi.record("cutting", a, both)) == "not_alive"
    accepted = rossi.record("cutting", a, rooting)
    expect accepted.status() == 201 and accepted.text_at("status") == "rooting"
  })
}

test "only its own household changes a plant" {
  with_server(() => {
    (anna, bruno) = (join("anna"), join("bruno"))
    partner = join_household("aldo", anna.household_id)
    path = "/plants/{anna.grow("acquired", more: `"variety":"Arp"`)}"
    expect bruno.client.patch(path, `{"can_spare":true}`).status() == 404
    expect bruno.client.put("{path}/death", `{}`).status() == 404
    expect bruno.client.delete("{path}/death").status() == 404

    expect partner.client.patch(path, `{"can_spare":true}`).text_at("variety") == "Arp"
    expect partner.client.patch(path, `{"variety":null}`).json_at("variety") == "null"
    expect bruno.client.get("/plants?can_spare=true").int_at("items.size") == 1
    expect bruno.client.get("/plants?can_spare=false").int_at("items.size") == 0
  })
}

test "another household's edit gets 404 first, but its death or correction may get 400 first" {
  with_server(() => {
    Pair { conti, a, .. } = Pair()
    path = "/plants/{a}"
    before = look_up(path).body
    expect conti.client.patch(path, `{"label":""}`).status() == 404
    expect bad_field_in(conti.client.put("{path}/death", `{"died_on":"2999-01-01"}`)) == "died_on"
    expect bad_field_in(conti.correct(a, "grafting")) == "origin"
    expect conti.correct(a, "cutting").status() == 404
    expect look_up(path).body == before
  })
}

test "an edit keeps a date that it leaves out, and a null clears only what's optional" {
  with_server(() => {
    anna = join("anna")
    path = "/plants/{anna.grow("acquired", more: `"started_on":"2026-05-10"`)}"
    expect anna.client.patch(path, `{"label":"Menta"}`).text_at("started_on") == "2026-05-10"
    expect bad_field_in(anna.client.patch(path, `{"can_spare":null}`)) == "can_spare"
    cleared = anna.client.patch(path, `{"started_on":null}`)
    expect cleared.json_at("started_on") == "null" and cleared.text_at("label") == "Menta"
  })
}

test "a dead plant has nothing to spare, and its death can be undone" {
  with_server(() => {
    anna = join("anna")
    id = anna.grow("acquired", more: spare)
    path = "/plants/{id}"
    dead = anna.client.put("{path}/death", `{}`)
    expect dead.text_at("died_on") == "2027-03-01" and dead.json_at("can_spare") == "false"
    expect conflict_in(anna.client.patch(path, `{"can_spare":true}`)) == "not_alive"
    expect anna.client.get("/plants?status=alive").int_at("items.size") == 0

    wait(24h)
    expect anna.client.put("{path}/death", `{}`).text_at("died_on") == "2027-03-01"
    expect anna.revive(id).json_at("died_on") == "null"
    expect anna.client.get("/plants?status=alive").int_at("items.size") == 1
  })
}

test "a plant dies between its start and today" {
  with_server(() => {
    anna = join("anna")
    path = "/plants/{anna.grow("acquired", more: `"started_on":"2026-05-10"`)}"
    expect anna.client.put("{path}/death", `{"died_on":"2027-03-02"}`).status() == 400
    expect conflict_in(anna.client.put("{path}/death", `{"died_on":"2026-05-09"}`))
      == "dates_out_of_order"
    expect anna.client.put("{path}/death", `{"died_on":"2026-05-10"}`).status() == 200
    expect conflict_in(anna.client.patch(path, `{"started_on":"2026-05-11"}`))
      == "dates_out_of_order"
    expect anna.client.patch(path, `{"started_on":"2027-03-02"}`).status() == 400
  })
}

test "a dead plant keeps the last day that it was given, and stays dead when it's edited" {
  with_server(() => {
    Pair { rossi, a, .. } = Pair()
    path = "/plants/{a}"
    for death in [`{"died_on":"2026-06-01"}`, `{"died_on":"2026-05-20"}`, `{}`] {
      expect rossi.client.put("{path}/death", death).status() == 200
    }

    expect look_up(path).text_at("died_on") == "2026-05-20"
    expect rossi.client.patch(path, `{"label":"Nonna's","variety":"Gorizia"}`).status() == 200
    expect look_up(path).text_at("status") == "dead"
    line = look_up("/lines/{a}")
    expect line.text_at("label") == "Nonna's" and line.json_at("names") == "[]"
  })
}

test "undoing the death of a plant that never died leaves it alive and spare" {
  with_server(() => {
    Pair { conti, b, .. } = Pair()
    for plant in [conti.revive(b), look_up("/plants/{b}")] {
      expect plant.text_at("status") == "alive" and plant.json_at("can_spare") == "true"
    }
  })
}

test "correcting an origin splits a line or joins two, and names follow" {
  with_server(() => {
    (anna, elena) = (join("anna"), join("elena", is_expert: true))
    mother = elena.grow("acquired")
    doubtful = anna.grow("cutting", mother)
    grandchild = elena.grow("cutting", elena.grow("division", doubtful))
    _ = elena.identify(mother, "Arp")
    expect elena.correct(doubtful, "sowing", mother).status() == 404

    expect anna.correct(doubtful, "sowing", mother).int_at("line_id") == doubtful
    split = anna.client.get("/plants/{grandchild}")
    expect split.int_at("line_id") == doubtful and split.json_at("line.identified_as") == "null"

    recorded_late = elena.grow("cutting", mother)
    expect anna.correct(doubtful, "cutting", recorded_late).int_at("line_id") == mother
    expect anna.client.get("/plants/{grandchild}").text_at("line.identified_as") == "Arp"
  })
}

// Rossi has A, which is "Arp". Galli has M, a cutting of it, and has left. Conti can spare Q, a
// cutting of M.
data Mistake { rossi: Person, conti: Person, galli: Person, a: Int, m: Int, q: Int }

fn Mistake.left_behind() -> Mistake {
  (rossi, conti, galli) =
    (join("Rossi"), join("Conti", is_expert: true), join("Galli", is_expert: true))
  a = rossi.grow("acquired")
  _ = conti.identify(a, "Arp")
  m = galli.grow("cutting", a)
  q = conti.grow("cutting", m, spare)
  galli.leave()
  Mistake { rossi, conti, galli, a, m, q }
}

test "the organizer corrects a cutting that was really a seedling, once its household has left" {
  with_server(() => {
    Mistake { rossi, galli, a, m, q, .. } = Mistake.left_behind()
    expect ids_in(rossi.client.get("/plants/{a}/replacements"), "plant.id") == [q]

    corrected = correct_as(organizer(), m, "sowing", a)
    expect corrected.status() == 200 and corrected.text_at("status") == "departed"
    expect corrected.int_at("household_id") == galli.household_id
    for id in [m, q] {
      plant = rossi.client.get("/plants/{id}")
      expect plant.int_at("line_id") == m
      expect plant.json_at("line") == `{"safety":"at_risk","identified_as":null,"has_clash":false}`
    }

    expect rossi.client.get("/plants/{a}/replacements").int_at("items.size") == 0
    expect rossi.client.get("/plants/{a}").json_at("line")
      == `{"safety":"at_risk","identified_as":"Arp","has_clash":false}`
  })
}

test "the organizer's correction has a member's checks, and is all that they may do to a plant" {
  with_server(() => {
    Mistake { rossi, conti, galli, a, m, q } = Mistake.left_behind()
    before = rossi.client.get("/plants").body
    expect conflict_in(correct_as(organizer(), m, "cutting", q)) == "own_ancestor"
    expect bad_field_in(correct_as(organizer(), m, "cutting")) == "parent_id"
    expect correct_as(organizer(), q, "sowing", m).status() == 403
    expect correct_as(organizer(), q, "grafting", m).status() == 403
    expect correct_as(organizer(), 99, "sowing", a).status() == 404
    expect organizer().patch("/plants/{m}", `{"label":"Gone"}`).status() == 403
    expect organizer().put("/plants/{m}/death", `{}`).status() == 403
    expect organizer().delete("/plants/{m}/death").status() == 403
    expect conti.correct(m, "sowing", a).status() == 404
    expect rossi.client.get("/plants").body == before

    galli.come_back()
    expect correct_as(organizer(), m, "sowing", a).status() == 403
    expect rossi.client.get("/plants/{m}").text_at("origin") == "cutting"
  })
}

test "a plant can't become its own ancestor, even across a sowing" {
  with_server(() => {
    anna = join("anna")
    mother = anna.grow("acquired")
    cutting = anna.grow("cutting", mother)
    seedling = anna.grow("sowing", cutting)
    for parent in [mother, cutting, seedling] {
      for origin in ["cutting", "sowing"] {
        expect conflict_in(anna.correct(mother, origin, parent)) == "own_ancestor"
      }
    }

    expect refusal_of(
      "update plant set origin = 'sowing', parent_id = {seedling} where id = {mother}"
    ) == "no_plant_is_its_own_ancestor"
  })
}

test "the database refuses new plants that are each other's ancestors" {
  with_server(() => {
    home = join("anna").household_id
    expect refusal_of("""
      insert into plant (id, household_id, label, origin, parent_id, inherited_line_id, can_spare)
      values (1, {home}, 'seedling', 'sowing', 2, null, true),
        (2, {home}, 'its parent, and its cutting', 'cutting', 1, 1, true)
      """)
      == "parent_is_recorded_first"
  })
}

test "when two members each name the other's plant as a parent at once, one is refused" {
  with_server(() => {
    (anna, bruno) = (join("anna"), join("bruno"))
    (hers, his) = (anna.grow("acquired"), bruno.grow("acquired"))
    origin = each("cutting", "sowing")
    (one, other) =
      race(() => anna.correct(hers, origin, his), () => bruno.correct(his, origin, hers))
    expect [one.status(), other.status()].sorted() == [200, 409]
  })
}

test "cuttings that are taken while their parent changes line all end up in the new one" {
  with_server(() => {
    (anna, bruno) = (join("anna"), join("bruno"))
    mother = anna.grow("acquired")
    doubtful = anna.grow("cutting", mother)
    statuses = tasks.map_index(4, at => {
      reply = if at == 1 {
        anna.correct(doubtful, "sowing", mother)
      } else {
        bruno.record("cutting", doubtful)
      }

      reply.status()
    })

    expect statuses == [201, 200, 201, 201]
    expect anna.client.get("/lines/{doubtful}").int_at("living_plants") == 4
  })
}

test "a retry doesn't record a plant twice, even if a reply is lost" {
  with_server(() => {
    var anna = join("anna")
    anna.client = anna.client.with_header("idempotency-key", "k")
    _ = simulate(only: [:lost_reply], () => anna.record("acquired"))
    expect anna.record("acquired").status() == 201
    expect anna.client.get("/plants").int_at("items.size") == 1
  })
}

test "the database refuses a plant that's in the wrong line" {
  with_server(() => {
    anna = join("anna")
    (mother, stranger) = (anna.grow("acquired"), anna.grow("acquired"))
    (cutting, seedling) = (anna.grow("cutting", mother), anna.grow("sowing", mother))
    expect refusal_of("update plant set inherited_line_id = {stranger} where id = {cutting}")
      == "line_is_the_parents"
    expect refusal_of("update plant set inherited_line_id = null where id = {cutting}")
      == "only_copies_inherit"
    expect refusal_of("update plant set inherited_line_id = {mother} where id = {seedling}")
      == "only_copies_inherit"
    expect refusal_of("update plant set parent_id = null where id = {cutting}")
      == "parent_fits_origin"
  })
}

test "the database refuses a status that the program couldn't read" {
  with_server(() => {
    id = join("anna").grow("acquired")
    status = each("Alive", "dormant", "")
    expect refusal_of("update plant set status = {status} where id = {id}") == "status_is_known"
  })
}

test "a household's last free place goes to one plant, even if several are recorded at once" {
  with_server(() => {
    (anna, bruno) = (join("anna"), join("bruno"))
    partner = join_household("aldo", anna.household_id)
    seed("""
      insert into plant (household_id, label, origin, can_spare, status, died_on)
      select {anna.household_id}, 'rosemary', 'acquired', false, 'dead', date '2020-01-01'
      from generate_series(1, 4999)
      """)

    people = [anna, partner, anna, bruno]
    statuses = tasks.map_index(4, at => people[at].record("acquired").status())
    expect statuses[..3].sorted() == [201, 409, 409] and statuses[3] == 201
  })
}

test "a plant that's offered just as it dies isn't left on offer" {
  with_server(() => {
    anna = join("anna")
    partner = join_household("aldo", anna.household_id)
    id = anna.grow("acquired")
    path = "/plants/{id}"
    (offer, _) = race(() => partner.client.patch(path, `{"can_spare":true}`), () => anna.lose(id))
    expect offer.status() == 200 or conflict_in(offer) == "not_alive"
    after = anna.client.get(path)
    expect after.text_at("status") == "dead" and after.json_at("can_spare") == "false"
  })
}
