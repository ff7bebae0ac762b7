// What the lists make of their query strings.
import keys
import server/scenarios { anonymous }
import ./scenes { Trio, bad_field_in, look_up, with_server }

with scenarios
with keys.Keys, KeyChecks = scenes.fake_keys()

test "a list refuses a filter that it doesn't have, once the caller is signed in" {
  with_server(() => {
    Trio { rossi, .. } = Trio()
    for (target, field) in [
      ("/plants?safety=lost", "safety"),
      ("/lines?safty=at_risk", "safty"),
      ("/lines?safety=lost&name=", "name"),
      ("/requests?replaces_id=2", "replaces_id"),
      ("/members?household_id=1", "household_id"),
      ("/households?has_room=true", "has_room"),
    ] {
      expect bad_field_in(rossi.client.get(target)) == field
      expect anonymous().get(target).status() == 401
    }

    expect anonymous().get("/healthz?x=1").status() == 200
  })
}
