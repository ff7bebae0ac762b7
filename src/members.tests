import keys
import server/scenarios { anonymous }
import server/two_worlds
import ./scenes {
  Pair, bad_field_in, join, join_household, look_up, organizer, overtaken, spare, with_server,
  with_token,
}

with scenarios
with Keys, keys.KeyChecks = scenes.fake_keys()

test "only the organizer hands out tokens, and a replaced or revoked one stops working" {
  with_server(() => {
    anna = join("anna")
    path = "/members/{anna.id}/token"
    expect anna.client.get("/me").int_at("household_id") == anna.household_id
    expect anna.client.post(path, "").status() == 403

    renewed = with_token("anna again", organizer().post(path, "").text_at("token"))
    expect anna.client.get("/me").status() == 401 and renewed.get("/me").status() == 200
    expect organizer().delete(path).status() == 204
    expect renewed.get("/me").status() == 401
  })
}

test "a token that's issued while its household is away works once that returns, and no other" {
  with_server(() => {
    Pair { conti, .. } = Pair()
    partner = join_household("Carla", conti.household_id)
    conti.leave()
    expect organizer().delete("/members/{conti.id}/token").status() == 204
    issued = organizer().post("/members/{partner.id}/token", "")
    expect issued.status() == 201
    renewed = with_token("Carla again", issued.text_at("token"))
    expect renewed.get("/me").status() == 401

    conti.come_back()
    expect renewed.get("/me").status() == 200
    expect conti.client.get("/me").status() == 401 and partner.client.get("/me").status() == 401
  })
}

test "a token that's revoked while its request is arriving changes nothing" {
  with_server(() => {
    anna = join("anna")
    path = "/households/{anna.household_id}"
    stolen = anna.client.new_request("PATCH", path, `{"contact":"a thief"}`)
    revocation = organizer().new_request("DELETE", "/members/{anna.id}/token", "")
    expect overtaken(stolen, by: revocation).status() == 401
    expect look_up(path).text_at("contact") == "anna@example.org"
  })
}

test "only the organizer makes someone an expert" {
  with_server(() => {
    anna = join("anna")
    expect anna.client.patch("/members/{anna.id}", `{"is_expert":true}`).status() == 403
    expect organizer().patch("/members/{anna.id}", `{"is_expert":true}`).status() == 200
    expect anna.client.get("/members").json_at("items.0")
      == `{"id":1,"household_id":1,"name":"anna","is_expert":true}`
  })
}

test "a member needs a household, and the organizer isn't a member" {
  with_server(() => {
    refused = organizer().post("/members", `{"household_id":7,"name":"anna"}`)
    expect bad_field_in(refused) == "household_id"
    expect organizer().get("/me").status() == 403
  })
}

test "nothing that others are sent depends on a member's token" {
  set_time_limit(5m)
  two_worlds.run(with_server, worlds => {
    (anna, bruno) = (join("anna", is_expert: true), join("bruno", has_room: true, is_expert: true))
    partner = join_household("aldo", anna.household_id)
    mother = anna.grow("acquired", more: spare)
    _ = anna.identify(mother, "Arp")
    bruno.lose(bruno.grow("cutting", mother))
    _ = bruno.unroot(bruno.grow("cutting", mother))
    _ = worlds.secretly(
      owner: anna.client,
      outsiders: [partner.client, bruno.client, anonymous()],
      () => organizer().post("/members/{anna.id}/token", ""),
    )
  })
}
