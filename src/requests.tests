import keys
import tasks
import server/scenarios { anonymous }
import ./scenes {
  Trio, bad_field_in, conflict_in, ints_in, join_household, look_up, organizer, refusal_of, rooting,
  spare, with_server,
}

with scenarios
with keys.Keys, KeyChecks = scenes.fake_keys()

const as_division: Str = `{"label":"Half","origin":"division"}`

// ## Asking and reading

test "a member asks for a piece, and anyone who is signed in can read the request" {
  with_server(() => {
    Trio { rossi, galli, a, .. } = Trio()
    asked = rossi.request(a)
    expect asked.status() == 201
    expect asked.body
      == `{"id":1,"plant_id":1,"giver_id":2,"asker_id":1,"label":"Second try",`
        + `"origin":"cutting","status":"asked","new_plant_id":null}`
    for reader in [galli.client, organizer()] {
      expect reader.get("/requests/1").body == asked.body
    }

    expect anonymous().get("/requests/1").status() == 401
    expect look_up("/requests/2").status() == 404
    expect galli.request(a, as_division).text_at("origin") == "division"
  })
}

test "a request is for another household's spare plant, and isn't made twice" {
  with_server(() => {
    Trio { rossi, conti, galli, a, d } = Trio()
    expect conflict_in(conti.request(a)) == "own_plant"
    expect conflict_in(galli.request(d)) == "not_spare"
    expect conflict_in(rossi.request(d)) == "own_plant"
    expect conflict_in(rossi.request(galli.grow("cutting", a))) == "not_spare"
    expect conflict_in(rossi.request(galli.grow("cutting", a, rooting))) == "not_spare"
    expect bad_field_in(rossi.request(a, `{"label":"Seed","origin":"sowing"}`)) == "origin"
    expect bad_field_in(rossi.request(a, `{"label":"Gift","origin":"acquired"}`)) == "origin"
    for label in [" \u{200b}", "é".repeat(201)] {
      expect bad_field_in(rossi.request(a, "\{\"label\":\"{label}\"}")) == "label"
    }

    expect rossi.request(99).status() == 404
    expect organizer().post("/plants/{a}/requests", as_division).status() == 403

    expect rossi.request(a).status() == 201
    partner = join_household("Aldo", rossi.household_id)
    expect conflict_in(partner.request(a, as_division)) == "already_asked"
    expect conti.client.patch("/plants/{a}", `{"can_spare":false}`).status() == 200
    expect conflict_in(partner.request(a)) == "not_spare"
  })
}

test "requests are listed by giver, asker, plant and status, a page at a time" {
  with_server(() => {
    Trio { rossi, conti, galli, a, .. } = Trio()
    m = galli.grow("cutting", a, spare)
    expect [rossi.ask(a), rossi.ask(m), galli.ask(a), conti.ask(m)] == [1, 2, 3, 4]
    listed = look_up("/requests?limit=3")
    expect ints_in(listed, "items", "id") == [1, 2, 3]
    expect ids_of("after={listed.text_at("next")}") == [4]
    expect ids_of("giver_id={galli.household_id}") == [2, 4]
    expect ids_of("asker_id={rossi.household_id}") == [1, 2]
    expect ids_of("plant_id={a}") == [1, 3]
    expect ids_of("plant_id={a}&asker_id={galli.household_id}&status=asked") == [3]
    expect ids_of("status=promised").is_empty()
    expect look_up("/requests?status=open").status() == 400
  })
}

fn ids_of(query: Str) -> List<Int> { ints_in(look_up("/requests?{query}"), "items", "id") }

test "when members of one household ask for a plant at once, it gets one request" {
  with_server(() => {
    Trio { rossi, galli, a, .. } = Trio()
    people = [rossi, join_household("Aldo", rossi.household_id), rossi, galli]
    replies = tasks.map_index(4, at => people[at].request(a))
    refused = replies[..3].filter(reply => reply.status() != 201)
    expect refused.map(reply => conflict_in(reply)) == ["already_asked", "already_asked"]
    expect replies[3].status() == 201 and ids_of("").size == 2
  })
}

test "a household's last request goes to one plant, even if several are asked for at once" {
  with_server(() => {
    Trio { rossi, conti, galli, a, .. } = Trio()
    expect refusal_of("""
      insert into request (plant_id, giver_id, asker_id, label, origin, status)
      select {a}, {conti.household_id}, {rossi.household_id}, 'rosemary', 'cutting', 'declined'
      from generate_series(1, 4999)
      """)
      is none

    plants = List.filled_by(3, _ => conti.grow("cutting", a, spare))
    replies = tasks.map_index(3, at => rossi.request(plants[at]))
    refused = replies.filter(reply => reply.status() != 201)
    expect refused.map(reply => conflict_in(reply)) == ["too_many_requests", "too_many_requests"]
    won = replies.first_where(reply => reply.status() == 201) else panic("one wasn't refused")
    expect conflict_in(rossi.request(won.int_at("plant_id"))) == "already_asked"
    expect galli.request(a).status() == 201
  })
}

test "a retry with an idempotency key gets the request that it made, even if a reply is lost" {
  with_server(() => {
    trio = Trio()
    var rossi = copy trio.rossi
    rossi.client = rossi.client.with_header("idempotency-key", "k")
    _ = simulate(only: [:lost_reply], () => rossi.request(trio.a))
    expect rossi.request(trio.a).status() == 201 and ids_of("").size == 1
  })
}
