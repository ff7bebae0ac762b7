// A lost plant, from the request that names it to the piece that replaces it.
import keys
import sql
import server/db { Schema }
import server/scenarios
import server/test_db
import ./database
import ./main as server
import ./scenes { Person, bad_field_in, conflict_in, join, look_up, spare, with_server }

with scenarios
with keys.Keys, KeyChecks = scenes.fake_keys()

// Conti can spare A, and the rest are cuttings of it. Rossi has lost D and E. Galli has lost F, and
// can spare G.
data Losses { rossi: Person, conti: Person, galli: Person, a: Int, d: Int, e: Int, f: Int, g: Int }

fn Losses.new() -> Losses {
  (rossi, conti, galli) = (join("Rossi"), join("Conti"), join("Galli"))
  a = conti.grow("acquired", more: spare)
  (d, e) = (rossi.grow("cutting", a), rossi.grow("cutting", a))
  (f, g) = (galli.grow("cutting", a), galli.grow("cutting", a, spare))
  rossi.lose(d)
  rossi.lose(e)
  galli.lose(f)
  Losses { rossi, conti, galli, a, d, e, f, g }
}

fn Person.revive(self, id: Int) { expect @client.delete("/plants/{id}/death").status() == 200 }

fn request_count() -> Int { look_up("/requests").int_at("items.size") }

// ## Naming a lost plant

test "a request shows the lost plant that it names, at every stage" {
  with_server(() => {
    Losses { rossi, conti, galli, a, d, .. } = Losses()
    asked = rossi.request_to_replace(a, d)
    expect asked.status() == 201 and asked.int_at("replaces_id") == d
    id = asked.int_at("id")
    expect galli.client.get("/requests/{id}").body == asked.body
    expect look_up("/requests").json_at("items.0") == asked.body
    expect conti.answer(id, "promised").int_at("replaces_id") == d
    expect rossi.answer(id, "received").int_at("replaces_id") == d
  })
}

test "only a dead plant of the asker's can be named, which is checked after the other refusals" {
  with_server(() => {
    Losses { rossi, conti, a, d, f, .. } = Losses()
    l = rossi.grow("cutting", a)
    for unusable in [l, f, 99, 0, -1, rossi.grow("cutting", a, scenes.rooting)] {
      expect bad_field_in(rossi.request_to_replace(a, unusable)) == "replaces_id"
    }

    expect bad_field_in(rossi.request(a, `{"label":"Sprig","replaces_id":"D"}`)) == "replaces_id"
    expect request_count() == 0
    expect conflict_in(conti.request_to_replace(a, d)) == "own_plant"
    expect conflict_in(rossi.request_to_replace(f, l)) == "not_spare"
    expect rossi.request_to_replace(99, l).status() == 404
    _ = rossi.ask(a)
    expect conflict_in(rossi.request_to_replace(a, l)) == "already_asked"
  })
}

test "a piece can't be asked for to replace a plant that it's no copy of" {
  with_server(() => {
    Losses { rossi, conti, a, d, .. } = Losses()
    for other in [conti.grow("sowing", a, spare), conti.grow("acquired", more: spare)] {
      expect bad_field_in(rossi.request_to_replace(other, d)) == "replaces_id"
    }

    seedling = rossi.grow("sowing", a)
    rossi.lose(seedling)
    expect bad_field_in(rossi.request_to_replace(a, seedling)) == "replaces_id"
    expect request_count() == 0
    expect rossi.correct(seedling, "division", d).status() == 200
    expect rossi.request_to_replace(a, seedling).status() == 201
  })
}

test "a request lapses as usual, and goes on naming its lost plant" {
  with_server(() => {
    Losses { rossi, conti, a, d, g, .. } = Losses()
    ids = [a, g].map(source => rossi.request_to_replace(source, d).int_at("id"))
    rossi.revive(d)
    rossi.lose(d)
    conti.lose(a)
    expect ids.map(id => look_up("/requests/{id}").text_at("status")) == ["lapsed", "asked"]
    rossi.leave()
    for id in ids {
      shown = look_up("/requests/{id}")
      expect shown.text_at("status") == "lapsed" and shown.int_at("replaces_id") == d
    }
  })
}

test "a plant can't be named if its death is undone while the request is arriving" {
  with_server(() => {
    Losses { rossi, a, d, .. } = Losses()
    body = "\{\"label\":\"Sprig\",\"replaces_id\":{d}}"
    reply = scenes.overtaken(
      rossi.client.new_request("POST", "/plants/{a}/requests", body),
      by: rossi.client.new_request("DELETE", "/plants/{d}/death", ""),
    )

    expect bad_field_in(reply) == "replaces_id" and request_count() == 0
  })
}

const steps_before_replaces_id = 21

test "a request that was stored before this names no plant, and can be promised and received" {
  old_rows: Sql = """
    insert into household (name, neighborhood, contact, has_room)
    values ('Rossi', 'Isola', 'rossi', true), ('Conti', 'Isola', 'conti', true);
    insert into plant (household_id, label, origin, can_spare) values (2, 'A', 'acquired', true);
    insert into request (plant_id, giver_id, asker_id, label, origin)
    values (1, 2, 1, 'Second try', 'cutting')
    """

  old_steps = database.Migrations.steps[..steps_before_replaces_id]
  test_db.run(server.main, old_steps, inserts: [old_rows], () => {
    (rossi, conti) = (scenes.join_household("Rossi", 1), scenes.join_household("Conti", 2))
    expect look_up("/requests/1").json_at("replaces_id") == "null"
    expect conti.answer(1, "promised").status() == 200
    expect look_up("/plants/{rossi.receive(1)}").int_at("parent_id") == 1
  })
}
