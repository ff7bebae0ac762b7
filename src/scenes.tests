// Helpers for the tests that run the real server beside an empty database, on a simulated network
// and clock. The clock starts on 2027-03-01.
import json
import keys { FakeKeys }
import server/db { Schema }
import server/scenarios { TestClient, as_user }
import server/test_db
import ./database
import ./main as server

const organizer_token: Str = "the organizer's token for tests"

// The test database accepts any client, so its password is empty.
pub fn fake_keys() -> FakeKeys {
  FakeKeys.with_keys([("DATABASE_URL", "".bytes), ("ORGANIZER_TOKEN", organizer_token.bytes)])
}

pub fn with_server(scene: fn()) { test_db.run(server.main, database.Migrations.steps, scene) }

pub fn with_token(name: Str, token: Str) -> TestClient {
  as_user(name).with_header("authorization", "Bearer {token}")
}

pub fn organizer() -> TestClient { with_token("organizer", organizer_token) }

pub data Person { id: Int, household_id: Int, client: TestClient }

pub fn household_json(name: Str, neighborhood: Str = "Isola", has_room: Bool = false) -> Text {
  json.object()
    .put("name", name)
    .put("neighborhood", neighborhood)
    .put("contact", "{name}@example.org")
    .put("has_room", has_room)
    .finish()
}

pub fn join_household(name: Str, household_id: Int, is_expert: Bool = false) -> Person {
  body =
    json.object().put("household_id", household_id).put("name", name).put("is_expert", is_expert)
  id = organizer().post("/members", body.finish()).int_at("id")
  token = organizer().post("/members/{id}/token", "").text_at("token")
  Person { id, household_id, client: with_token(name, token) }
}

// Adds a member who has a household of their own.
pub fn join(
  name: Str,
  neighborhood: Str = "Isola",
  has_room: Bool = false,
  is_expert: Bool = false,
) -> Person {
  household = organizer().post("/households", household_json(name, neighborhood, has_room))
  join_household(name, household.int_at("id"), is_expert)
}
