import keys
import tasks
import server/scenarios { anonymous, wait }
import ./scenes {
  Trio, bad_field_in, conflict_in, ids_at, ids_in, join_household, look_up, organizer, race,
  refusal_of, rooting, seed, spare, with_server,
}

with scenarios
with keys.Keys, KeyChecks = scenes.fake_keys()

const as_division: Str = `{"label":"Half","origin":"division"}`

// ## Asking and reading

test "a member asks for a piece, and anyone who is signed in can read the request" {
  with_server(() => {
    Trio { rossi, galli, a, .. } = Trio()
    plants_before = look_up("/plants").body
    asked = rossi.request(a)
    expect asked.status() == 201 and look_up("/plants").body == plants_before
    expect asked.body
      == `{"id":1,"plant_id":1,"giver_id":2,"asker_id":1,"label":"Second try",`
        + `"origin":"cutting","status":"asked","new_plant_id":null,"replaces_id":null}`
    for reader in [galli.client, organizer()] {
      expect reader.get("/requests/1").body == asked.body
    }

    expect anonymous().get("/requests/1").status() == 401
    expect look_up("/requests/2").status() == 404
    expect galli.request(a, as_division).text_at("origin") == "division"
  })
}

test "a request is for another household's spare plant, and isn't made twice" {
  with_server(() => {
    Trio { rossi, conti, galli, a, d } = Trio()
    expect conflict_in(conti.request(a)) == "own_plant"
    expect conflict_in(galli.request(d)) == "not_spare"
    expect conflict_in(rossi.request(d)) == "own_plant"
    expect conflict_in(rossi.request(galli.grow("cutting", a))) == "not_spare"
    expect conflict_in(rossi.request(galli.grow("cutting", a, rooting))) == "not_spare"
    expect bad_field_in(rossi.request(a, `{"label":"Seed","origin":"sowing"}`)) == "origin"
    expect bad_field_in(rossi.request(a, `{"label":"Gift","origin":"acquired"}`)) == "origin"
    for label in [" \u{200b}", "é".repeat(201)] {
      expect bad_field_in(rossi.request(a, "\{\"label\":\"{label}\"}")) == "label"
    }

    expect rossi.request(99).status() == 404
    expect organizer().post("/plants/{a}/requests", as_division).status() == 403

    expect rossi.request(a).status() == 201
    partner = join_household("Aldo", rossi.household_id)
    expect conflict_in(partner.request(a, as_division)) == "already_asked"
    expect conti.client.patch("/plants/{a}", `{"can_spare":false}`).status() == 200
    expect conflict_in(partner.request(a)) == "not_spare"
  })
}

test "requests are listed by giver, asker, plant and status, a page at a time" {
  with_server(() => {
    Trio { rossi, conti, galli, a, .. } = Trio()
    m = galli.grow("cutting", a, spare)
    expect [rossi.ask(a), rossi.ask(m), galli.ask(a), conti.ask(m)] == [1, 2, 3, 4]
    listed = look_up("/requests?limit=3")
    expect ids_in(listed) == [1, 2, 3]
    expect ids_at("/requests?after={listed.text_at("next")}") == [4]
    expect ids_at("/requests?giver_id={galli.household_id}") == [2, 4]
    expect ids_at("/requests?asker_id={rossi.household_id}") == [1, 2]
    expect ids_at("/requests?plant_id={a}") == [1, 3]
    expect ids_at("/requests?plant_id={a}&asker_id={galli.household_id}&status=asked") == [3]
    expect ids_at("/requests?status=promised").is_empty()
    expect look_up("/requests?status=open").status() == 400
  })
}

test "when members of one household ask for a plant at once, it gets one request" {
  with_server(() => {
    Trio { rossi, galli, a, .. } = Trio()
    people = [rossi, join_household("Aldo", rossi.household_id), rossi, galli]
    replies = tasks.map_index(4, at => people[at].request(a))
    refused = replies[..3].filter(reply => reply.status() != 201)
    expect refused.map(reply => conflict_in(reply)) == ["already_asked", "already_asked"]
    expect replies[3].status() == 201 and ids_at("/requests").size == 2
  })
}

test "a household's last request goes to one plant, even if several are asked for at once" {
  with_server(() => {
    Trio { rossi, conti, galli, a, .. } = Trio()
    seed("""
      insert into request (plant_id, giver_id, asker_id, label, origin, status)
      select {a}, {conti.household_id}, {rossi.household_id}, 'rosemary', 'cutting', 'declined'
      from generate_series(1, 4999)
      """)

    plants = List.filled_by(3, _ => conti.grow("cutting", a, spare))
    replies = tasks.map_index(3, at => rossi.request(plants[at]))
    refused = replies.filter(reply => reply.status() != 201)
    expect refused.map(reply => conflict_in(reply)) == ["too_many_requests", "too_many_requests"]
    won = replies.first_where(reply => reply.status() == 201) else panic("one wasn't refused")
    expect conflict_in(rossi.request(won.int_at("plant_id"))) == "already_asked"
    expect conflict_in(rossi.request_to_replace(a, 99)) == "too_many_requests"
    expect galli.request(a).status() == 201
  })
}

test "a retry with an idempotency key gets the request that it made, even if a reply is lost" {
  with_server(() => {
    trio = Trio()
    var rossi = copy trio.rossi
    rossi.client = rossi.client.with_header("idempotency-key", "k")
    _ = simulate(only: [:lost_reply], () => rossi.request(trio.a))
    expect rossi.request(trio.a).status() == 201 and ids_at("/requests").size == 1
  })
}

// ## Answering

fn status_of(id: Int) -> Text { look_up("/requests/{id}").text_at("status") }

test "each household sends only its own statuses, and may ask again after a refusal" {
  with_server(() => {
    Trio { rossi, conti, galli, a, .. } = Trio()
    id = rossi.ask(a)
    expect rossi.answer(id, "promised").status() == 403
    expect conflict_in(rossi.answer(id, "received")) == "wrong_status"
    for status in ["lapsed", "asked", "rooted"] {
      expect bad_field_in(conti.answer(id, status)) == "status"
    }

    expect galli.answer(id, "cancelled").status() == 404
    expect conti.answer(99, "declined").status() == 404
    expect organizer().put("/requests/{id}/status", `{"status":"declined"}`).status() == 403
    expect status_of(id) == "asked"

    for _ in 0..2 {
      expect conti.answer(id, "declined").text_at("status") == "declined"
    }

    expect rossi.answer(id, "declined").status() == 403
    expect conflict_in(conti.answer(id, "promised")) == "wrong_status"
    again = rossi.ask(a)
    expect again != id and ids_at("/requests?giver_id={conti.household_id}&status=asked") == [again]
    expect ids_at("/plants").size == 2
  })
}

// The reply to each status, when the household that may send it does.
table Stage | on_promised: Int | on_declined: Int | on_cancelled: Int | on_received: Int {
  asked     | 200              | 200              | 200               | 409
  promised  | 200              | 200              | 200               | 200
  declined  | 409              | 200              | 409               | 409
  cancelled | 409              | 409              | 200               | 409
  received  | 409              | 409              | 409               | 200
}

test "each status is accepted just at its own stages, and never from the other household" {
  stage = each(Stage.all)
  with_server(() => {
    Trio { rossi, conti, a, .. } = Trio()
    for (status, sender, other, expected) in [
      ("promised", conti, rossi, stage.on_promised),
      ("declined", conti, rossi, stage.on_declined),
      ("cancelled", rossi, conti, stage.on_cancelled),
      ("received", rossi, conti, stage.on_received),
    ] {
      plant = conti.grow("cutting", a, spare)
      id = if stage is :asked { rossi.ask(plant) } else { rossi.get_promise(conti, plant) }
      if stage is :declined { _ = conti.answer(id, "declined") }
      if stage is :cancelled | :received { _ = rossi.answer(id, stage.name) }

      expect other.answer(id, status).status() == 403 and status_of(id) == stage.name
      expect sender.answer(id, status).status() == expected
      expect status_of(id) == if expected == 200 { status } else { stage.name }
      expect look_up("/plants?parent_id={plant}").int_at("items.size")
        == if status_of(id) == "received" { 1 } else { 0 }
    }
  })
}

test "a piece has its parent's variety and line as they are when it's received, and starts that day" {
  with_server(() => {
    Trio { rossi, conti, a, .. } = Trio()
    id = rossi.request(a, as_division).int_at("id")
    expect conti.answer(id, "promised").json_at("new_plant_id") == "null"
    _ = conti.client.patch("/plants/{a}", `{"variety":"Gorizia"}`)
    mother = conti.grow("acquired")
    _ = conti.correct(a, "cutting", mother)
    wait(14h + 30m)  // It's now tomorrow in Milan.
    expect look_up("/plants/{rossi.receive(id)}").body
      == `{"id":4,"household_id":1,"label":"Half","variety":"Gorizia","origin":"division",`
        + `"parent_id":1,"line_id":3,"started_on":"2027-03-02","status":"rooting","died_on":null,`
        + `"can_spare":false,"line":{"safety":"at_risk","identified_as":"Arp","has_clash":true},`
        + `"replaced_by":null}`
  })
}

test "two members who receive a piece at once get one plant" {
  with_server(() => {
    Trio { rossi, conti, a, .. } = Trio()
    id = rossi.request(a, as_division).int_at("id")
    _ = conti.answer(id, "promised")
    partner = join_household("Aldo", rossi.household_id)
    (hers, his) = race(() => rossi.answer(id, "received"), () => partner.answer(id, "received"))
    expect hers.status() == 200 and his.status() == 200 and hers.body == his.body
    expect ids_at("/plants").size == 3
    expect look_up("/plants/{hers.int_at("new_plant_id")}").text_at("origin") == "division"
  })
}

test "a piece that's received just as it's declined makes a plant exactly if it ends as received" {
  with_server(() => {
    Trio { conti, galli, a, .. } = Trio()
    id = galli.get_promise(conti, a)
    (receipt, refusal) =
      race(() => galli.answer(id, "received"), () => conti.answer(id, "declined"))

    is_received = status_of(id) == "received"
    (winner, loser) = if is_received { (receipt, refusal) } else { (refusal, receipt) }
    expect winner.status() == 200 and conflict_in(loser) == "wrong_status"
    expect ids_at("/plants").size == if is_received { 3 } else { 2 }
  })
}

test "receiving again without a key makes no second plant, even if a reply is lost" {
  with_server(() => {
    Trio { rossi, conti, a, .. } = Trio()
    id = rossi.get_promise(conti, a)
    _ = simulate(only: [:lost_reply], () => rossi.answer(id, "received"))
    expect look_up("/plants/{rossi.receive(id)}").text_at("status") == "rooting"
    expect ids_at("/plants").size == 3
  })
}

test "a household's last free place goes to one piece, and the other promises stand" {
  with_server(() => {
    Trio { conti, galli, a, .. } = Trio()
    seed("""
      insert into plant (household_id, label, origin, can_spare)
      select {galli.household_id}, 'rosemary', 'acquired', false from generate_series(1, 4999)
      """)

    ids = List.filled_by(3, _ => galli.get_promise(conti, conti.grow("cutting", a, spare)))
    replies = tasks.map_index(3, at => galli.answer(ids[at], "received"))
    refused = replies.filter(reply => reply.status() != 200)
    expect refused.map(reply => conflict_in(reply)) == ["too_many_plants", "too_many_plants"]
    expect ids_at("/requests?status=promised").size == 2
    expect galli.answer(ids_at("/requests?status=received")[0], "received").status() == 200
    expect conflict_in(galli.record("acquired")) == "too_many_plants"
  })
}

test "the database refuses a piece that wasn't promised, a second piece and a reopening" {
  with_server(() => {
    Trio { rossi, conti, galli, a, d } = Trio()
    received = rossi.get_promise(conti, a)
    piece = rossi.receive(received)
    (asked, promised) = (rossi.ask(a), galli.get_promise(conti, a))
    for refusal in [
      refusal_of("update request set status = 'received', new_plant_id = {d} where id = {asked}"),
      refusal_of("update request set status = 'asked' where id = {promised}"),
      refusal_of("update request set new_plant_id = {d} where id = {received}"),
      refusal_of("update request set status = 'lapsed', new_plant_id = null where id = {received}"),
    ] {
      expect refusal == "request_moves_forward"
    }

    expect refusal_of("update request set status = 'received' where id = {promised}")
      == "only_receiving_makes_a_plant"
    expect refusal_of("update request set new_plant_id = {d} where id = {promised}")
      == "only_receiving_makes_a_plant"
    expect refusal_of(
      "update request set status = 'received', new_plant_id = {piece} where id = {promised}"
    ) == "request_new_plant_id_key"
    expect refusal_of("""
      insert into request (plant_id, giver_id, asker_id, label, origin, status, new_plant_id)
      values ({a}, {conti.household_id}, {rossi.household_id}, 'D', 'cutting', 'received', {d})
      """)
      == "request_starts_unpromised"
  })
}

// ## Lapsing

test "a death lapses what was only asked for, and a promised piece replaces once it has rooted" {
  with_server(() => {
    Trio { rossi, conti, galli, a, d } = Trio()
    (asked, promised) = (rossi.ask(a), galli.get_promise(conti, a))
    other = rossi.ask(conti.grow("acquired", more: spare))
    expect conti.client.patch("/plants/{a}", `{"can_spare":false}`).status() == 200
    expect rossi.client.put("/plants/{a}/death", `{}`).status() == 404
    expect status_of(asked) == "asked" and status_of(promised) == "promised"
    conti.lose(a)
    expect [asked, promised, other].map(id => status_of(id)) == ["lapsed", "promised", "asked"]

    n = galli.receive(promised)
    expect look_up("/lines/{a}").text_at("safety") == "lost"
    expect look_up("/plants/{d}/replacements").int_at("items.size") == 0
    expect conflict_in(galli.client.patch("/plants/{n}", `{"can_spare":true}`)) == "not_alive"
    expect galli.root(n).status() == 200
    expect galli.client.patch("/plants/{n}", `{"can_spare":true}`).status() == 200
    expect look_up("/lines/{a}").text_at("safety") == "at_risk"
    offers = look_up("/plants/{d}/replacements")
    expect offers.int_at("items.size") == 1 and offers.json_at("items.0.via") == "[{n},{a},{d}]"

    _ = conti.revive(a)
    for (sender, status) in [
      (conti, "promised"),
      (conti, "declined"),
      (rossi, "cancelled"),
      (rossi, "received"),
    ] {
      expect conflict_in(sender.answer(asked, status)) == "wrong_status"
    }

    expect status_of(asked) == "lapsed"
  })
}

test "open requests lapse when either household leaves, and stay so when it returns" {
  with_server(() => {
    Trio { rossi, conti, galli, a, .. } = Trio()
    first = galli.get_promise(conti, a)
    n = galli.receive(first)
    ids = [first, galli.get_promise(conti, a), rossi.ask(a)]
    galli.leave()
    expect look_up("/plants/{n}").text_at("status") == "departed"
    expect ids.map(id => status_of(id)) == ["received", "lapsed", "asked"]
    galli.come_back()
    expect look_up("/plants/{n}").text_at("status") == "rooting"
    expect ids.map(id => status_of(id)) == ["received", "lapsed", "asked"]

    galli.lose(n)
    expect conflict_in(galli.root(n)) == "not_alive"
    expect galli.revive(n).text_at("status") == "rooting"
    expect look_up("/lines/{a}").text_at("safety") == "at_risk"
    expect rossi.root(n).status() == 404

    again = galli.get_promise(conti, a)
    conti.leave()
    expect status_of(ids[2]) == "lapsed" and status_of(again) == "lapsed"
    expect conflict_in(rossi.request(a)) == "not_spare"
  })
}

type Mishap = plant_dies | giver_leaves | asker_leaves

// Rossi is the asker, Conti the giver, and A the plant.
fn Mishap.befall(self, trio: Trio) {
  match self {
    :plant_dies => trio.conti.lose(trio.a)
    :giver_leaves => trio.conti.leave()
    :asker_leaves => trio.rossi.leave()
  }
}

test "a request that's made just as its plant dies or a household leaves doesn't stay open" {
  mishap = each(Mishap.all)
  with_server(() => {
    trio = Trio()
    (reply, _) = race(() => trio.rossi.request(trio.a, as_division), () => mishap.befall(trio))
    if reply.status() == 201 {
      expect status_of(reply.int_at("id")) == "lapsed"
    } else {
      expect if mishap is :asker_leaves {
        reply.status() == 401
      } else {
        conflict_in(reply) == "not_spare"
      }

      expect ids_at("/requests").is_empty()
    }
  })
}

test "a promise that's made just as the plant dies stands exactly if it was accepted" {
  with_server(() => {
    trio = Trio()
    id = trio.rossi.ask(trio.a)
    (reply, _) = race(() => trio.conti.answer(id, "promised"), () => trio.conti.lose(trio.a))
    expect reply.status() == 200 or conflict_in(reply) == "wrong_status"
    expect status_of(id) == if reply.status() == 200 { "promised" } else { "lapsed" }
  })
}

test "a piece that's received during a mishap makes a plant exactly if it ends as received" {
  mishap = each(Mishap.all)
  with_server(() => {
    trio = Trio()
    id = trio.rossi.get_promise(trio.conti, trio.a)
    (reply, _) = race(() => trio.rossi.answer(id, "received"), () => mishap.befall(trio))
    if reply.status() == 200 {
      expect status_of(id) == "received" and ids_at("/plants").size == 3
      expect look_up("/plants/{reply.int_at("new_plant_id")}").text_at("status")
        == if mishap is :asker_leaves { "departed" } else { "rooting" }
    } else {
      expect mishap is not :plant_dies and status_of(id) == "lapsed" and ids_at("/plants").size == 2
      expect if mishap is :asker_leaves {
        reply.status() == 401
      } else {
        conflict_in(reply) == "wrong_status"
      }
    }
  })
}

test "the database refuses a departure that leaves a request open" {
  with_server(() => {
    Trio { conti, galli, a, .. } = Trio()
    _ = galli.get_promise(conti, a)
    conti.lose(a)
    for person in [conti, galli] {
      expect refusal_of(
        "update household set has_left = true, has_room = false where id = {person.household_id}"
      ) == "requests_lapse_with_a_departure"
    }
  })
}
