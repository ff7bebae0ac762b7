// These tests run the real server beside an empty database, on a simulated network and clock.
import json
import keys { FakeKeys }
import server/db { Schema }
import server/scenarios { Reply, TestClient, anonymous, as_user }
import server/test_db

with scenarios

const organizer_token: Str = "the organizer's token for tests"

// The test database accepts any client, so its password is empty.
with Keys, KeyChecks =
  FakeKeys.with_keys([("DATABASE_URL", "".bytes), ("ORGANIZER_TOKEN", organizer_token.bytes)])

fn with_server(scene: fn()) { test_db.run(main, database.Migrations.steps, scene) }

fn with_token(name: Str, token: Str) -> TestClient {
  as_user(name).with_header("authorization", "Bearer {token}")
}

fn organizer() -> TestClient { with_token("organizer", organizer_token) }

// ## Households and members

fn household_json(name: Str, neighborhood: Str = "Isola") -> Text {
  json.object()
    .put("name", name)
    .put("neighborhood", neighborhood)
    .put("contact", "{name}@example.org")
    .finish()
}

test "the organizer adds a household, and a stranger can't" {
  with_server(() => {
    added = organizer().post("/households", household_json("Rossi"))
    expect added.status() == 201 and added.text_at("name") == "Rossi"
    expect added.json_at("has_room") == "false"
    expect organizer().post("/households", household_json(" \u{a0}")).status() == 400
    expect anonymous().post("/households", household_json("Bianchi")).status() == 401
    expect with_token("eve", "a guess").post("/households", household_json("Eve")).status() == 401
  })
}
