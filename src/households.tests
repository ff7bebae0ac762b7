import keys
import tasks
import server/scenarios { anonymous }
import ./scenes {
  Pair, bad_field_in, conflict_in, household_json, ids_in, join, join_household, look_up, organizer,
  race, refusal_of, spare, with_server, with_token,
}

with scenarios
with Keys, keys.KeyChecks = scenes.fake_keys()

test "the organizer adds a household, and nobody else can" {
  with_server(() => {
    added = organizer().post("/households", household_json("Rossi"))
    expect added.status() == 201 and added.text_at("name") == "Rossi"
    expect added.json_at("has_room") == "false"
    expect organizer().post("/households", household_json(" \u{a0}")).status() == 400
    expect anonymous().post("/households", household_json("Bianchi")).status() == 401
    expect with_token("eve", "a guess").post("/households", household_json("Eve")).status() == 401
    expect join("anna").client.post("/households", household_json("Anna")).status() == 403
  })
}

test "every member sees a household, and only its own members edit it" {
  with_server(() => {
    (anna, bruno) = (join("anna"), join("bruno"))
    partner = join_household("aldo", anna.household_id)
    path = "/households/{anna.household_id}"
    expect bruno.client.patch(path, `{"contact":"bruno"}`).status() == 404
    expect partner.client.patch(path, `{"has_room":true}`).status() == 200

    seen = bruno.client.get(path)
    expect seen.json_at("has_room") == "true" and seen.text_at("contact") == "anna@example.org"
    expect bruno.client.get("/households").int_at("items.size") == 2
    expect anonymous().get(path).status() == 401
  })
}

test "a household that has left keeps no line safe, but its plants still link the others" {
  with_server(() => {
    (anna, bruno, carla) = (join("anna"), join("bruno", has_room: true), join("carla"))
    mother = anna.grow("acquired")
    between = bruno.grow("cutting", mother, spare)
    bruno.lose(bruno.grow("cutting", mother))
    _ = carla.grow("cutting", between, spare)
    anna.lose(mother)
    expect bruno.client.put("/households/{bruno.household_id}/departure", "").status() == 403
    bruno.leave()

    expect bruno.client.get("/plants").status() == 401
    expect anna.client.get("/lines?safety=at_risk").int_at("items.0.id") == mother
    expect anna.client.get("/lines/{mother}/new-keepers").int_at("items.size") == 0
    offers = anna.client.get("/plants/{mother}/replacements")
    expect ids_in(offers, "household.id") == [carla.household_id]

    bruno.come_back()
    back = bruno.client.get("/lines/{mother}")
    expect back.text_at("safety") == "safe" and back.int_at("living_plants") == 2
  })
}

test "a return without a departure changes nothing, and a departure can be repeated" {
  with_server(() => {
    Pair { rossi, conti, b, .. } = Pair()
    path = "/households/{conti.household_id}"
    expect conti.client.patch(path, `{"has_room":true}`).status() == 200
    request = rossi.ask(b)
    conti.come_back()
    expect look_up(path).json_at("has_room") == "true"
    expect look_up("/plants/{b}").json_at("can_spare") == "true"
    expect look_up("/requests/{request}").text_at("status") == "asked"

    conti.leave()
    conti.leave()
    expect organizer().put("/households/99/departure", "").status() == 404
    expect organizer().delete("/households/99/departure").status() == 404
  })
}

test "while a household is away, only the organizer sees its contact" {
  with_server(() => {
    (rossi, galli) = (join("rossi"), join("galli"))
    path = "/households/{galli.household_id}"
    galli.leave()
    for (reader, contact) in [(rossi.client, "null"), (organizer(), `"galli@example.org"`)] {
      (shown, listed) = (reader.get(path), reader.get("/households"))
      expect shown.text_at("name") == "galli" and shown.json_at("contact") == contact
      expect listed.json_at("items.1") == shown.body
      expect listed.text_at("items.0.contact") == "rossi@example.org"
    }

    galli.come_back()
    expect rossi.client.get(path).text_at("contact") == "galli@example.org"
    expect rossi.client.get("/households").text_at("items.1.contact") == "galli@example.org"
  })
}

test "the organizer can erase a household's details while it's away, but can't give it room" {
  with_server(() => {
    (rossi, galli) = (join("rossi"), join("galli", has_room: true))
    path = "/households/{galli.household_id}"
    erase = `{"contact":"erased"}`
    expect organizer().patch(path, erase).status() == 403
    expect organizer().patch(path, `{"contact":""}`).status() == 403
    expect organizer().patch("/households/99", erase).status() == 404

    galli.leave()
    erased = organizer().patch(path, erase)
    expect erased.status() == 200 and erased.text_at("contact") == "erased"
    expect conflict_in(organizer().patch(path, `{"name":"Gone","has_room":true}`)) == "has_left"
    expect organizer().patch(path, `{"has_left":false}`).status() == 400
    expect bad_field_in(organizer().patch(path, `{"contact":"\u200b"}`)) == "contact"
    expect rossi.client.patch(path, `{"contact":"rossi"}`).status() == 404
    expect look_up(path).body == erased.body and erased.text_at("name") == "galli"
    expect organizer().patch(path, `{"name":"-","neighborhood":"?","has_room":false}`).status()
      == 200

    galli.come_back()
    expect organizer().patch(path, `{"contact":"again"}`).status() == 403
    expect rossi.client.get(path).body
      == `{"id":2,"name":"-","neighborhood":"?","contact":"erased","has_room":false,"has_left":false}`
  })
}

test "a repeat of a member's edit doesn't show a contact that has since been hidden" {
  with_server(() => {
    galli = join("galli")
    client = galli.client.with_header("idempotency-key", "k")
    expect client.patch("/households/1", `{}`).text_at("contact") == "galli@example.org"
    galli.leave()
    expect client.patch("/households/1", `{}`).status() == 401
  })
}

test "of two edits by the organizer just as a household returns, each is saved or refused" {
  with_server(() => {
    galli = join("galli")
    path = "/households/{galli.household_id}"
    galli.leave()
    returns_at = each(0..3)
    fields = ["name", "neighborhood", "contact"]
    statuses = tasks.map_index(3, at => {
      if at == returns_at { return organizer().delete("{path}/departure").status() }
      organizer().patch(path, "\{\"{fields[at]}\":\"erased\"}").status()
    })

    after = look_up(path)
    expect after.json_at("has_left") == "false"
    for at, field in fields {
      expected = if at == returns_at {
        204
      } else if after.text_at(field) == "erased" {
        200
      } else {
        403
      }

      expect statuses[at] == expected
    }
  })
}

test "a plant that's recorded just as its household leaves doesn't stay alive" {
  with_server(() => {
    anna = join("anna")
    leaves_at = each(0..3)
    statuses = tasks.map_index(3, at => {
      if at != leaves_at { return anna.record("acquired").status() }
      organizer().put("/households/{anna.household_id}/departure", "").status()
    })

    departed = look_up("/plants?status=departed").int_at("items.size")
    expect statuses[leaves_at] == 204
    expect statuses.count(status => status == 201) == departed
    expect statuses.count(status => status == 401) == 2 - departed
    expect look_up("/plants?status=alive").int_at("items.size") == 0
  })
}

test "a plant whose death is undone just as its household leaves doesn't stay alive" {
  with_server(() => {
    anna = join("anna")
    id = anna.grow("acquired")
    anna.lose(id)
    (revival, _) = race(() => anna.client.delete("/plants/{id}/death"), () => anna.leave())

    status = look_up("/plants/{id}").text_at("status")
    expect revival.status() == if status == "departed" { 200 } else { 401 }
    expect status != "alive"
  })
}

test "the database keeps a household and its living plants together, whichever is changed" {
  with_server(() => {
    (anna, bruno) = (join("anna"), join("bruno"))
    (here, gone) = (anna.grow("acquired"), bruno.grow("acquired"))
    anna.lose(anna.grow("acquired"))
    bruno.lose(bruno.grow("acquired"))
    (staying, away) = (anna.household_id, bruno.household_id)
    bruno.leave()

    for refusal in [
      refusal_of("update household set has_left = true where id = {staying}"),
      refusal_of("update household set has_left = false where id = {away}"),
      refusal_of("update plant set status = 'departed' where id = {here}"),
      refusal_of("update plant set status = 'alive' where id = {gone}"),
      refusal_of("update plant set household_id = {away} where id = {here}"),
      refusal_of("""
        insert into plant (household_id, label, origin, can_spare)
        values ({away}, 'rosemary', 'acquired', false)
        """),
    ] {
      expect refusal == "plants_leave_with_their_household"
    }
  })
}
