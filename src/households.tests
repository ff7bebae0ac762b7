import keys
import server/scenarios { anonymous }
import ./scenes { household_json, join, join_household, organizer, with_server, with_token }

with scenarios
with Keys, keys.KeyChecks = scenes.fake_keys()

test "the organizer adds a household, and nobody else can" {
  with_server(() => {
    added = organizer().post("/households", household_json("Rossi"))
    expect added.status() == 201 and added.text_at("name") == "Rossi"
    expect added.json_at("has_room") == "false"
    expect organizer().post("/households", household_json(" \u{a0}")).status() == 400
    expect anonymous().post("/households", household_json("Bianchi")).status() == 401
    expect with_token("eve", "a guess").post("/households", household_json("Eve")).status() == 401
    expect join("anna").client.post("/households", household_json("Anna")).status() == 403
  })
}

test "every member sees a household, and only its own members edit it" {
  with_server(() => {
    (anna, bruno) = (join("anna"), join("bruno"))
    partner = join_household("aldo", anna.household_id)
    path = "/households/{anna.household_id}"
    expect bruno.client.patch(path, `{"contact":"bruno"}`).status() == 404
    expect partner.client.patch(path, `{"has_room":true}`).status() == 200

    seen = bruno.client.get(path)
    expect seen.json_at("has_room") == "true" and seen.text_at("contact") == "anna@example.org"
    expect bruno.client.get("/households").int_at("items.size") == 2
    expect anonymous().get(path).status() == 401
  })
}
