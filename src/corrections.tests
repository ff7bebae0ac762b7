import keys
import tasks
import server/scenarios
import ./scenes {
  Person, bad_field_in, conflict_in, correct_as, ids_in, join, organizer, race, refusal_of, spare,
  with_server,
}

with scenarios
with keys.Keys, KeyChecks = scenes.fake_keys()

test "correcting an origin splits a line or joins two, and names follow" {
  with_server(() => {
    (anna, elena) = (join("anna"), join("elena", is_expert: true))
    mother = elena.grow("acquired")
    doubtful = anna.grow("cutting", mother)
    grandchild = elena.grow("cutting", elena.grow("division", doubtful))
    _ = elena.identify(mother, "Arp")
    expect elena.correct(doubtful, "sowing", mother).status() == 404

    expect anna.correct(doubtful, "sowing", mother).int_at("line_id") == doubtful
    split = anna.client.get("/plants/{grandchild}")
    expect split.int_at("line_id") == doubtful and split.json_at("line.identified_as") == "null"

    recorded_late = elena.grow("cutting", mother)
    expect anna.correct(doubtful, "cutting", recorded_late).int_at("line_id") == mother
    expect anna.client.get("/plants/{grandchild}").text_at("line.identified_as") == "Arp"
  })
}

// Rossi has A, which is "Arp". Galli has M, a cutting of it, and has left. Conti can spare Q, a
// cutting of M.
data Mistake { rossi: Person, conti: Person, galli: Person, a: Int, m: Int, q: Int }

fn Mistake.left_behind() -> Mistake {
  (rossi, conti, galli) =
    (join("Rossi"), join("Conti", is_expert: true), join("Galli", is_expert: true))
  a = rossi.grow("acquired")
  _ = conti.identify(a, "Arp")
  m = galli.grow("cutting", a)
  q = conti.grow("cutting", m, spare)
  galli.leave()
  Mistake { rossi, conti, galli, a, m, q }
}

test "the organizer corrects a cutting that was really a seedling, once its household has left" {
  with_server(() => {
    Mistake { rossi, galli, a, m, q, .. } = Mistake.left_behind()
    expect ids_in(rossi.client.get("/plants/{a}/replacements"), "plant.id") == [q]

    corrected = correct_as(organizer(), m, "sowing", a)
    expect corrected.status() == 200 and corrected.text_at("status") == "departed"
    expect corrected.int_at("household_id") == galli.household_id
    for id in [m, q] {
      plant = rossi.client.get("/plants/{id}")
      expect plant.int_at("line_id") == m
      expect plant.json_at("line") == `{"safety":"at_risk","identified_as":null,"has_clash":false}`
    }

    expect rossi.client.get("/plants/{a}/replacements").int_at("items.size") == 0
    expect rossi.client.get("/plants/{a}").json_at("line")
      == `{"safety":"at_risk","identified_as":"Arp","has_clash":false}`
  })
}

test "the organizer's correction has a member's checks, and is all that they may do to a plant" {
  with_server(() => {
    Mistake { rossi, conti, galli, a, m, q } = Mistake.left_behind()
    before = rossi.client.get("/plants").body
    expect conflict_in(correct_as(organizer(), m, "cutting", q)) == "own_ancestor"
    expect bad_field_in(correct_as(organizer(), m, "cutting")) == "parent_id"
    expect correct_as(organizer(), q, "sowing", m).status() == 403
    expect correct_as(organizer(), q, "grafting", m).status() == 403
    expect correct_as(organizer(), 99, "sowing", a).status() == 404
    expect organizer().patch("/plants/{m}", `{"label":"Gone"}`).status() == 403
    expect organizer().put("/plants/{m}/death", `{}`).status() == 403
    expect organizer().delete("/plants/{m}/death").status() == 403
    expect conti.correct(m, "sowing", a).status() == 404
    expect rossi.client.get("/plants").body == before

    galli.come_back()
    expect correct_as(organizer(), m, "sowing", a).status() == 403
    expect rossi.client.get("/plants/{m}").text_at("origin") == "cutting"
  })
}

test "a plant can't become its own ancestor, even across a sowing" {
  with_server(() => {
    anna = join("anna")
    mother = anna.grow("acquired")
    cutting = anna.grow("cutting", mother)
    seedling = anna.grow("sowing", cutting)
    for parent in [mother, cutting, seedling] {
      for origin in ["cutting", "sowing"] {
        expect conflict_in(anna.correct(mother, origin, parent)) == "own_ancestor"
      }
    }

    expect refusal_of(
      "update plant set origin = 'sowing', parent_id = {seedling} where id = {mother}"
    ) == "no_plant_is_its_own_ancestor"
  })
}

test "when two members each name the other's plant as a parent at once, one is refused" {
  with_server(() => {
    (anna, bruno) = (join("anna"), join("bruno"))
    (hers, his) = (anna.grow("acquired"), bruno.grow("acquired"))
    origin = each("cutting", "sowing")
    (one, other) =
      race(() => anna.correct(hers, origin, his), () => bruno.correct(his, origin, hers))
    expect [one.status(), other.status()].sorted() == [200, 409]
  })
}

test "cuttings that are taken while their parent changes line all end up in the new one" {
  with_server(() => {
    (anna, bruno) = (join("anna"), join("bruno"))
    mother = anna.grow("acquired")
    doubtful = anna.grow("cutting", mother)
    statuses = tasks.map_index(4, at => {
      reply = if at == 1 {
        anna.correct(doubtful, "sowing", mother)
      } else {
        bruno.record("cutting", doubtful)
      }

      reply.status()
    })

    expect statuses == [201, 200, 201, 201]
    expect anna.client.get("/lines/{doubtful}").int_at("living_plants") == 4
  })
}
