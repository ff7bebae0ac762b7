import json
import keys
import tasks
import server/scenarios
import ./scenes {
  Pair, Person, bad_field_in, conflict_in, join, look_up, organizer, overtaken, seed, with_server,
}

with scenarios
with keys.Keys, KeyChecks = scenes.fake_keys()

// The line's identification, as JSON.
fn Person.name_of(self, plant_id: Int) -> Text {
  @client.get("/plants/{plant_id}").json_at("line.identified_as")
}

fn Person.identify_with_note(self, id: Int, name: Str, note: Str) -> scenarios.Reply {
  body = json.object().put("name", name).put("note", note).finish()
  @client.put("/plants/{id}/identification", body)
}

test "an identification reaches every copy, past or future, and crosses no sowing" {
  with_server(() => {
    (anna, elena) = (join("anna"), join("elena", is_expert: true))
    grandmother = anna.grow("acquired")
    mother = anna.grow("sowing", grandmother)
    (examined, sister) = (anna.grow("cutting", mother), anna.grow("division", mother))
    seedling = anna.grow("sowing", examined)
    anna.lose(mother)

    expect elena.identify(examined, "Arp").status() == 200
    later = anna.grow("cutting", sister)
    for id in [mother, examined, sister, later] { expect anna.name_of(id) == `"Arp"` }
    for id in [grandmother, seedling] { expect anna.name_of(id) == "null" }

    listed = anna.client.get("/plants?parent_id={sister}")
    expect listed.text_at("items.0.line.identified_as") == "Arp"
    expect anna.client.get("/lines/{mother}").int_at("identifications.0.plant_id") == examined
  })
}

test "while experts disagree, a line has no name" {
  with_server(() => {
    (elena, enzo) = (join("elena", is_expert: true), join("enzo", is_expert: true))
    mother = elena.grow("acquired")
    cutting = enzo.grow("cutting", mother)
    _ = elena.identify(mother, "Tuscan Blue")
    _ = enzo.identify(cutting, "Arp")
    expect elena.name_of(mother) == "null" and elena.name_of(cutting) == "null"

    _ = enzo.identify(cutting, "'tuscan blue'")
    expect elena.name_of(cutting) == `"Tuscan Blue"`
    expect elena.client.get("/lines/{mother}").int_at("identifications.size") == 2
  })
}

test "a note has up to 2,000 characters, and identifying the plant again replaces it" {
  with_server(() => {
    Pair { rossi, conti, a, b } = Pair()
    note = "é".repeat(2000)
    first = rossi.identify_with_note(a, "Arp", note)
    expect first.status() == 200 and first.text_at("note") == note
    expect bad_field_in(rossi.identify_with_note(a, "Arp", note + "é")) == "note"

    expect conti.identify(b, "ARP").status() == 200
    again = rossi.identify(a, "'arp'")
    expect again.int_at("id") == first.int_at("id") and again.json_at("note") == "null"
    line = look_up("/lines/{a}")
    expect line.text_at("identified_as") == "'arp'" and line.int_at("names.size") == 1
    expect line.json_at("names.0.expert_ids") == "[{rossi.id},{conti.id}]"
  })
}

test "only an expert identifies, and only its author or the organizer withdraws it" {
  with_server(() => {
    (anna, elena) = (join("anna"), join("elena", is_expert: true))
    enzo = join("enzo", is_expert: true)
    plant = anna.grow("acquired")
    expect anna.identify(plant, "Arp").status() == 403
    expect elena.identify(99, "Arp").status() == 404

    elenas = "/identifications/{elena.identify(plant, "Arp").int_at("id")}"
    enzos = "/identifications/{enzo.identify(plant, "Arp").int_at("id")}"
    expect anna.client.delete(elenas).status() == 404 and enzo.client.delete(elenas).status() == 404
    expect organizer().delete(enzos).status() == 204

    // What she said as an expert stands, until it's withdrawn.
    _ = organizer().patch("/members/{elena.id}", `{"is_expert":false}`)
    expect elena.identify(plant, "Gorizia").status() == 403 and anna.name_of(plant) == `"Arp"`
    expect elena.client.delete(elenas).status() == 204 and anna.name_of(plant) == "null"
  })
}

test "an expert whose household leaves while their request is arriving withdraws nothing" {
  with_server(() => {
    (anna, elena) = (join("anna"), join("elena", is_expert: true))
    plant = anna.grow("acquired")
    path = "/identifications/{elena.identify(plant, "Arp").int_at("id")}"
    withdrawal = elena.client.new_request("DELETE", path, `{}`)
    departure = organizer().new_request("PUT", "/households/{elena.household_id}/departure", "")
    expect overtaken(withdrawal, by: departure).status() == 401
    expect anna.name_of(plant) == `"Arp"`
  })
}

test "an expert's last free place goes to one plant, and they can still change their mind" {
  with_server(() => {
    (elena, enzo) = (join("elena", is_expert: true), join("enzo", is_expert: true))
    seed("""
      with pot as (
        insert into plant (household_id, label, origin, can_spare)
        select {elena.household_id}, 'rosemary', 'acquired', false from generate_series(1, 4999)
        returning id)
      insert into identification (plant_id, expert_id, name, made_at)
      select id, {elena.id}, 'Arp', now() from pot
      """)

    ids = List.filled_by(3, _ => enzo.grow("acquired"))
    statuses = tasks.map_index(3, at => elena.identify(ids[at], "Arp").status())
    expect statuses.sorted() == [200, 409, 409]

    another = enzo.grow("acquired")
    expect conflict_in(elena.identify(another, "Arp")) == "too_many_identifications"
    expect enzo.identify(another, "Arp").status() == 200
    revised = elena.identify(1, "Gorizia")
    expect elena.client.delete("/identifications/{revised.int_at("id")}").status() == 204
    expect elena.identify(another, "Arp").status() == 200
  })
}
