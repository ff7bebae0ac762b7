// Who is saving a line, as requests are made and pieces root.
import keys
import server/scenarios
import ./scenes { Person, Trio, ids_at, join, look_up, rooting, spare, with_server }

with scenarios
with keys.Keys, KeyChecks = scenes.fake_keys()

fn new_keepers_of(id: Int) -> List<Int> { ids_at("/lines/{id}/new-keepers", "household.id") }

// Checks the line's report, and that the filter agrees with it.
fn expect_line(id: Int, safety: Str, rescuers: [Person]) {
  report = look_up("/lines/{id}")
  expect report.text_at("safety") == safety
  expect report.json_at("rescuers") == "[{rescuers.map(one => "{one.household_id}").join(",")}]"
  expect ids_at("/lines?has_rescuers=true").has(id) == (rescuers.size > 0)
  expect ids_at("/lines?has_rescuers=false").has(id) == (rescuers.size == 0)
}

test "a household is a rescuer from its request until its piece has rooted" {
  with_server(() => {
    Trio { rossi, conti, galli, a, .. } = Trio()
    expect_line(a, "at_risk", [])
    expect new_keepers_of(a) == [galli.household_id, rossi.household_id]
    id = rossi.ask(a)
    expect_line(a, "at_risk", [rossi])
    expect new_keepers_of(a) == [galli.household_id]
    _ = conti.answer(id, "promised")
    expect_line(a, "at_risk", [rossi])

    n = rossi.receive(id)
    expect look_up("/plants/{n}").body
      == `{"id":3,"household_id":1,"label":"Second try","variety":"Arp","origin":"cutting",`
        + `"parent_id":1,"line_id":1,"started_on":"2027-03-01","status":"rooting","died_on":null,`
        + `"can_spare":false,"line":{"safety":"at_risk","identified_as":"Arp","has_clash":false},`
        + `"replaced_by":null}`
    expect_line(a, "at_risk", [rossi])
    expect look_up("/lines/{a}").int_at("living_plants") == 1
    expect new_keepers_of(a) == [galli.household_id]

    _ = rossi.root(n)
    expect_line(a, "safe", [])
    expect look_up("/lines/{a}").int_at("living_plants") == 2
    expect look_up("/plants/{a}").json_at("can_spare") == "true"
  })
}

test "a keeper is no rescuer, whatever it's rooting or has asked for" {
  with_server(() => {
    Trio { rossi, conti, galli, a, .. } = Trio()
    _ = conti.grow("cutting", a, rooting)
    expect_line(a, "at_risk", [])
    piece = galli.grow("cutting", a, rooting)
    expect_line(a, "at_risk", [galli])
    _ = galli.ask(a)
    _ = galli.root(piece)
    expect_line(a, "safe", [])

    _ = rossi.grow("cutting", a, rooting)
    galli.lose(piece)
    expect_line(a, "at_risk", [rossi, galli])
  })
}

test "a lost line keeps the rescuer who was promised a piece" {
  with_server(() => {
    Trio { rossi, conti, galli, a, .. } = Trio()
    _ = rossi.ask(a)
    promised = galli.get_promise(conti, a)
    conti.lose(a)
    expect_line(a, "lost", [galli])
    _ = galli.receive(promised)
    expect_line(a, "lost", [galli])
  })
}

test "a rescuer is listed once, and not while it's away or its piece is dead" {
  with_server(() => {
    Trio { conti, galli, a, .. } = Trio()
    n = galli.receive(galli.get_promise(conti, a))
    _ = galli.get_promise(conti, a)
    expect_line(a, "at_risk", [galli])
    galli.leave()
    expect_line(a, "at_risk", [])
    galli.come_back()
    expect_line(a, "at_risk", [galli])
    galli.lose(n)
    expect_line(a, "at_risk", [])
    _ = galli.revive(n)
    expect_line(a, "at_risk", [galli])
  })
}

test "a rescue follows its plant into another line" {
  with_server(() => {
    Trio { rossi, galli, a, d, .. } = Trio()
    m = galli.grow("cutting", a, spare)
    id = rossi.get_promise(galli, m)
    expect_line(a, "safe", [rossi])

    _ = galli.correct(m, "sowing", a)
    expect look_up("/requests/{id}").text_at("status") == "promised"
    expect_line(m, "at_risk", [rossi])
    expect_line(a, "at_risk", [])
    expect ids_at("/lines?safety=at_risk&has_rescuers=false") == [a]

    n = rossi.receive(id)
    piece = look_up("/plants/{n}")
    expect piece.int_at("line_id") == m and piece.json_at("variety") == "null"
    expect piece.json_at("line.identified_as") == "null"
    _ = rossi.root(n)
    expect rossi.client.patch("/plants/{n}", `{"can_spare":true}`).status() == 200
    expect ids_at("/plants/{d}/replacements", "plant.id") == [a]
  })
}

test "the next best household takes a rescuer's place among the suggested keepers" {
  with_server(() => {
    Trio { conti, galli, a, .. } = Trio()
    others = List.filled_by(10, at => join("H{at + 1}", has_room: true).household_id)
    with_galli = [galli.household_id] + others[..9]
    expect new_keepers_of(a) == with_galli
    id = galli.ask(a)
    expect new_keepers_of(a) == others
    _ = galli.answer(id, "cancelled")
    expect new_keepers_of(a) == with_galli

    // A rescue of another line makes no difference, and its piece isn't one of Galli's living
    // plants.
    mint = conti.grow("acquired", more: spare)
    _ = galli.receive(galli.get_promise(conti, mint))
    _ = galli.ask(mint)
    expect new_keepers_of(a) == with_galli
  })
}
