// A lost plant, from the request that names it to the piece that replaces it.
import keys
import sql
import server/scenarios
import ./scenes {
  Person, bad_field_in, conflict_in, ids_at, ids_in, join, join_household, look_up, overtaken, race,
  rooting, spare, with_server, with_upgraded_server,
}

with scenarios
with keys.Keys, KeyChecks = scenes.fake_keys()

// Conti can spare A, and the rest are cuttings of it. Rossi has lost D and E. Galli has lost F, and
// can spare G.
data Losses { rossi: Person, conti: Person, galli: Person, a: Int, d: Int, e: Int, f: Int, g: Int }

fn Losses.new() -> Losses {
  (rossi, conti, galli) = (join("Rossi"), join("Conti"), join("Galli"))
  a = conti.grow("acquired", more: spare)
  (d, e) = (rossi.grow("cutting", a), rossi.grow("cutting", a))
  (f, g) = (galli.grow("cutting", a), galli.grow("cutting", a, spare))
  rossi.lose(d)
  rossi.lose(e)
  galli.lose(f)
  Losses { rossi, conti, galli, a, d, e, f, g }
}

// ## Naming a lost plant

test "a request shows the lost plant that it names, at every stage" {
  with_server(() => {
    Losses { rossi, conti, galli, a, d, .. } = Losses()
    asked = rossi.request_to_replace(a, d)
    expect asked.status() == 201 and asked.int_at("replaces_id") == d
    id = asked.int_at("id")
    expect galli.client.get("/requests/{id}").body == asked.body
    expect look_up("/requests").json_at("items.0") == asked.body
    expect conti.answer(id, "promised").int_at("replaces_id") == d
    expect rossi.answer(id, "received").int_at("replaces_id") == d
  })
}

test "only a dead plant of the asker's can be named, which is checked after the other refusals" {
  with_server(() => {
    Losses { rossi, conti, a, d, f, .. } = Losses()
    l = rossi.grow("cutting", a)
    for unusable in [l, f, 99, 0, -1, rossi.grow("cutting", a, rooting)] {
      expect bad_field_in(rossi.request_to_replace(a, unusable)) == "replaces_id"
    }

    expect bad_field_in(rossi.request(a, `{"label":"Sprig","replaces_id":"D"}`)) == "replaces_id"
    expect ids_at("/requests").is_empty()
    expect conflict_in(conti.request_to_replace(a, d)) == "own_plant"
    expect conflict_in(rossi.request_to_replace(f, l)) == "not_spare"
    expect rossi.request_to_replace(99, l).status() == 404
    _ = rossi.ask(a)
    expect conflict_in(rossi.request_to_replace(a, l)) == "already_asked"
  })
}

test "a piece can't be asked for to replace a plant that it's no copy of" {
  with_server(() => {
    Losses { rossi, conti, a, d, .. } = Losses()
    for other in [conti.grow("sowing", a, spare), conti.grow("acquired", more: spare)] {
      expect bad_field_in(rossi.request_to_replace(other, d)) == "replaces_id"
    }

    seedling = rossi.grow("sowing", a)
    rossi.lose(seedling)
    expect bad_field_in(rossi.request_to_replace(a, seedling)) == "replaces_id"
    expect ids_at("/requests").is_empty()
    expect rossi.correct(seedling, "division", d).status() == 200
    expect rossi.request_to_replace(a, seedling).status() == 201
  })
}

test "a request lapses as usual, and goes on naming its lost plant" {
  with_server(() => {
    Losses { rossi, conti, a, d, g, .. } = Losses()
    ids = [a, g].map(source => rossi.ask(source, to_replace: d))
    _ = rossi.revive(d)
    rossi.lose(d)
    conti.lose(a)
    expect ids.map(id => look_up("/requests/{id}").text_at("status")) == ["lapsed", "asked"]
    rossi.leave()
    for id in ids {
      shown = look_up("/requests/{id}")
      expect shown.text_at("status") == "lapsed" and shown.int_at("replaces_id") == d
    }
  })
}

test "a plant can't be named if its death is undone while the request is arriving" {
  with_server(() => {
    Losses { rossi, a, d, .. } = Losses()
    body = "\{\"label\":\"Sprig\",\"replaces_id\":{d}}"
    reply = overtaken(
      rossi.client.new_request("POST", "/plants/{a}/requests", body),
      by: rossi.client.new_request("DELETE", "/plants/{d}/death", ""),
    )

    expect bad_field_in(reply) == "replaces_id" and ids_at("/requests").is_empty()
  })
}

test "a request from a database that had no `replaces_id` names no plant, and can be received" {
  old_rows: Sql = """
    insert into household (name, neighborhood, contact, has_room)
    values ('Rossi', 'Isola', 'rossi', true), ('Conti', 'Isola', 'conti', true);
    insert into plant (household_id, label, origin, can_spare) values (2, 'A', 'acquired', true);
    insert into request (plant_id, giver_id, asker_id, label, origin)
    values (1, 2, 1, 'Second try', 'cutting')
    """

  with_upgraded_server("replaces_id", old_rows, () => {
    (rossi, conti) = (join_household("Rossi", 1), join_household("Conti", 2))
    expect look_up("/requests/1").json_at("replaces_id") == "null"
    expect conti.answer(1, "promised").status() == 200
    expect look_up("/plants/{rossi.receive(1)}").int_at("parent_id") == 1
  })
}

// ## Showing its successor

// Asks for a piece of `source` to replace `lost`, and receives and roots it. Returns its id.
fn Person.make_good(self, lost: Int, giver: Person, source: Int) -> Int {
  piece = @receive(@get_promise(giver, source, to_replace: lost))
  expect @root(piece).status() == 200
  piece
}

// Expects these plants to show these successors, and every other `null`, listed or read alone.
fn expect_successors(pairs: [(Int, Int)]) {
  listed = look_up("/plants")
  for at, id in ids_in(listed) {
    expected = pairs.first_where(pair => pair.0 == id).map(pair => "{pair.1}") else "null"
    expect listed.json_at("items.{at}.replaced_by") == expected
    expect look_up("/plants/{id}").json_at("replaced_by") == expected
  }
}

test "a lost plant shows its successor once that has rooted, and other replies don't" {
  with_server(() => {
    Losses { rossi, conti, galli, a, d, g, .. } = Losses()
    expect_successors([])
    n = rossi.receive(rossi.get_promise(conti, a, to_replace: d))
    expect look_up("/plants/{n}").int_at("parent_id") == a
    expect_successors([])
    rooted = rossi.root(n)
    expect_successors([(d, n)])
    expect galli.client.get("/plants/{d}").int_at("replaced_by") == n
    expect look_up("/plants?status=dead").int_at("items.0.replaced_by") == n

    offers = look_up("/plants/{d}/replacements")
    expect ids_in(offers, "plant.id") == [a, g]
    for reply in [
      rooted,
      offers,
      rossi.record("acquired"),
      rossi.correct(d, "division", a),
      rossi.client.patch("/plants/{d}", `{}`),
      rossi.client.put("/plants/{d}/death", `{}`),
      rossi.revive(d),
    ] {
      expect reply.status() < 300 and not reply.contains("replaced_by")
    }
  })
}

test "a piece replaces nothing if its request named nothing" {
  with_server(() => {
    Losses { rossi, conti, galli, a, g, .. } = Losses()
    with_null = `{"label":"Sprig","replaces_id":null}`
    for (giver, asked) in [(conti, rossi.request(a)), (galli, rossi.request(g, with_null))] {
      expect asked.status() == 201 and asked.json_at("replaces_id") == "null"
      expect giver.answer(asked.int_at("id"), "promised").status() == 200
      expect rossi.root(rossi.receive(asked.int_at("id"))).status() == 200
    }

    expect_successors([])
  })
}

test "of several successors, the living one with the lowest id is shown" {
  with_server(() => {
    Losses { rossi, conti, galli, a, d, g, .. } = Losses()
    (from_g, from_a) =
      (rossi.get_promise(galli, g, to_replace: d), rossi.get_promise(conti, a, to_replace: d))
    (n1, n2) = (rossi.receive(from_a), rossi.receive(from_g))
    _ = rossi.root(n2)
    expect_successors([(d, n2)])
    _ = rossi.root(n1)
    expect_successors([(d, n1)])
    rossi.lose(n1)
    expect_successors([(d, n2)])
    rossi.lose(n2)
    expect_successors([])
    _ = rossi.revive(n2)
    expect_successors([(d, n2)])
  })
}

test "two pieces that are asked for, received and rooted at once leave the lower id shown" {
  with_server(() => {
    Losses { rossi, conti, galli, a, d, g, .. } = Losses()
    partner = join_household("Aldo", rossi.household_id)
    (hers, his) = race(() => rossi.make_good(d, conti, a), () => partner.make_good(d, galli, g))
    expect_successors([(d, min(hers, his))])
  })
}

test "a request goes on if the death is undone, and its piece is shown if the plant dies again" {
  with_server(() => {
    Losses { rossi, conti, a, d, .. } = Losses()
    asked = rossi.request_to_replace(a, d)
    id = asked.int_at("id")
    _ = rossi.revive(d)
    expect look_up("/requests/{id}").body == asked.body and asked.text_at("status") == "asked"
    expect conti.answer(id, "promised").status() == 200
    n = rossi.receive(id)
    expect rossi.root(n).status() == 200
    expect_successors([])
    rossi.lose(d)
    expect_successors([(d, n)])
  })
}

test "a successor isn't shown while its household is away, and its own isn't passed back" {
  with_server(() => {
    Losses { rossi, conti, galli, a, d, g, .. } = Losses()
    n = rossi.make_good(d, conti, a)
    rossi.leave()
    expect_successors([])
    rossi.come_back()
    expect_successors([(d, n)])
    rossi.lose(n)
    m = rossi.make_good(n, galli, g)
    expect_successors([(n, m)])
  })
}

test "a piece isn't shown while a correction makes it a different plant from the lost one" {
  with_server(() => {
    Losses { rossi, conti, galli, a, d, g, .. } = Losses()
    n1 = rossi.make_good(d, galli, g)
    n2 = rossi.make_good(d, conti, a)
    _ = galli.correct(g, "sowing", a)
    expect_successors([(d, n2)])
    _ = rossi.correct(n2, "acquired")
    expect_successors([])
    _ = rossi.correct(d, "cutting", g)
    expect_successors([(d, n1)])
  })
}

test "a promised piece is still received after a correction has parted it from the lost plant" {
  with_server(() => {
    Losses { rossi, galli, a, d, g, .. } = Losses()
    id = rossi.get_promise(galli, g, to_replace: d)
    _ = galli.correct(g, "sowing", a)
    n = rossi.receive(id)
    expect rossi.root(n).int_at("parent_id") == g
    expect_successors([])
    _ = galli.correct(g, "cutting", a)
    expect_successors([(d, n)])
  })
}
