// Helpers for the tests that run the real server beside an empty database, on a simulated network
// and clock. The clock starts on 2027-03-01.
import json
import keys { FakeKeys }
import sql
import tasks
import server/db { Schema }
import server/scenarios { Call, Reply, TestClient, as_user }
import server/test_db
import ./database
import ./main as server

const organizer_token: Str = "the organizer's token for tests"

// The test database accepts any client, so its password is empty.
pub fn fake_keys() -> FakeKeys {
  FakeKeys.with_keys([("DATABASE_URL", "".bytes), ("ORGANIZER_TOKEN", organizer_token.bytes)])
}

pub fn with_server(scene: fn()) { test_db.run(server.main, database.Migrations.steps, scene) }

// Starts the server on an old database that has these rows, so that it has to migrate them. That
// has had the migrations up to, but not including, the one that adds `missing_column`.
pub fn with_upgraded_server(missing_column: Str, old_rows: Sql, scene: fn()) {
  steps = database.Migrations.steps
  adds_it = steps.find_where(step => step.statement().with_placeholders().contains(missing_column))
    else panic("a migration adds that column")

  test_db.run(server.main, steps[..adds_it], inserts: [old_rows], scene)
}

pub fn with_token(name: Str, token: Str) -> TestClient {
  as_user(name).with_header("authorization", "Bearer {token}")
}

pub fn organizer() -> TestClient { with_token("organizer", organizer_token) }

pub data Person { id: Int, household_id: Int, client: TestClient }

pub fn household_json(name: Str, neighborhood: Str = "Isola", has_room: Bool = false) -> Text {
  json.object()
    .put("name", name)
    .put("neighborhood", neighborhood)
    .put("contact", "{name}@example.org")
    .put("has_room", has_room)
    .finish()
}

pub fn join_household(name: Str, household_id: Int, is_expert: Bool = false) -> Person {
  body =
    json.object().put("household_id", household_id).put("name", name).put("is_expert", is_expert)
  id = organizer().post("/members", body.finish()).int_at("id")
  token = organizer().post("/members/{id}/token", "").text_at("token")
  Person { id, household_id, client: with_token(name, token) }
}

// Adds a member who has a household of their own.
pub fn join(
  name: Str,
  neighborhood: Str = "Isola",
  has_room: Bool = false,
  is_expert: Bool = false,
) -> Person {
  household = organizer().post("/households", household_json(name, neighborhood, has_room))
  join_household(name, household.int_at("id"), is_expert)
}

pub const spare: Str = `"can_spare":true`
pub const rooting: Str = `"is_rooting":true`

// `more` is further members of the JSON body, such as `spare`.
pub fn Person.record(self, origin: Str, parent_id: Int? = none, more: Str = "") -> Reply {
  var fields: List<Text> = [`"label":"rosemary"`, "\"origin\":\"{origin}\""]
  if parent_id is some(id) { fields.push("\"parent_id\":{id}") }
  if not more.is_empty() { fields.push(more) }
  @client.post("/plants", "\{{fields.join(",")}}")
}

// Records a plant, and returns its id.
pub fn Person.grow(self, origin: Str, parent_id: Int? = none, more: Str = "") -> Int {
  @record(origin, parent_id, more).int_at("id")
}

pub fn correct_as(client: TestClient, id: Int, origin: Str, parent_id: Int? = none) -> Reply {
  body = json.object().put("origin", origin).put("parent_id", parent_id).finish()
  client.put("/plants/{id}/origin", body)
}

pub fn Person.correct(self, id: Int, origin: Str, parent_id: Int? = none) -> Reply {
  correct_as(@client, id, origin, parent_id)
}

pub fn Person.request(self, plant_id: Int, body: Str = `{"label":"Second try"}`) -> Reply {
  @client.post("/plants/{plant_id}/requests", body)
}

pub fn Person.request_to_replace(self, plant_id: Int, lost_id: Int) -> Reply {
  body = json.object().put("label", "Second try").put("replaces_id", lost_id).finish()
  @request(plant_id, body)
}

// Asks for a piece, and returns the request's id. `to_replace` is the lost plant that it names.
pub fn Person.ask(self, plant_id: Int, to_replace: Int? = none) -> Int {
  reply = if to_replace is some(lost_id) {
    @request_to_replace(plant_id, lost_id)
  } else {
    @request(plant_id)
  }

  reply.int_at("id")
}

pub fn Person.answer(self, request_id: Int, status: Str) -> Reply {
  @client.put("/requests/{request_id}/status", json.object().put("status", status).finish())
}

// Asks for a piece, which `giver` promises. Returns the request's id.
pub fn Person.get_promise(self, giver: Person, plant_id: Int, to_replace: Int? = none) -> Int {
  id = @ask(plant_id, to_replace)
  expect giver.answer(id, "promised").status() == 200
  id
}

// Returns the new plant's id.
pub fn Person.receive(self, request_id: Int) -> Int {
  @answer(request_id, "received").int_at("new_plant_id")
}

pub fn Person.root(self, id: Int) -> Reply { @client.put("/plants/{id}/rooted", "") }

pub fn Person.unroot(self, id: Int) -> Reply { @client.delete("/plants/{id}/rooted") }

pub fn Person.leave(self) {
  expect organizer().put("/households/{@household_id}/departure", "").status() == 204
}

pub fn Person.come_back(self) {
  expect organizer().delete("/households/{@household_id}/departure").status() == 204
}

pub fn Person.lose(self, id: Int) {
  expect @client.put("/plants/{id}/death", "\{}").status() == 200
}

// Undoes the plant's death, and returns the plant.
pub fn Person.revive(self, id: Int) -> Reply {
  revived = @client.delete("/plants/{id}/death")
  expect revived.status() == 200
  revived
}

pub fn Person.identify(self, id: Int, name: Str) -> Reply {
  @client.put("/plants/{id}/identification", json.object().put("name", name).finish())
}

// Rossi has A, and Conti can spare B, a cutting of it. Both are experts.
pub data Pair { rossi: Person, conti: Person, a: Int, b: Int }

pub fn Pair.new() -> Pair {
  (rossi, conti) = (join("Rossi", is_expert: true), join("Conti", is_expert: true))
  a = rossi.grow("acquired")
  Pair { rossi, conti, a, b: conti.grow("cutting", a, spare) }
}

// The households that most cases of requests and rooting start with. All are neighbors, and have
// room. Conti can spare A, which is "Arp", and Rossi has D, a dead cutting of it.
pub data Trio { rossi: Person, conti: Person, galli: Person, a: Int, d: Int }

pub fn Trio.new() -> Trio {
  rossi = join("Rossi", has_room: true)
  conti = join("Conti", has_room: true, is_expert: true)
  galli = join("Galli", has_room: true)
  a = conti.grow("acquired", more: `"variety":"Arp",` + spare)
  expect conti.identify(a, "Arp").status() == 200
  d = rossi.grow("cutting", a)
  rossi.lose(d)
  Trio { rossi, conti, galli, a, d }
}

pub fn look_up(path: Str) -> Reply { organizer().get(path) }

// The id of each of a reply's `items`, or another of their fields, such as "household.id".
pub fn ids_in(reply: Reply, field: Str = "id") -> List<Int> {
  List.filled_by(reply.int_at("items.size"), at => reply.int_at("items.{at}.{field}"))
}

pub fn ids_at(path: Str, field: Str = "id") -> List<Int> { ids_in(look_up(path), field) }

// The code of a 409.
pub fn conflict_in(reply: Reply) -> Text {
  expect reply.status() == 409
  reply.text_at("code")
}

// The field that a 400 names.
pub fn bad_field_in(reply: Reply) -> Text {
  expect reply.status() == 400
  reply.text_at("field")
}

// Does both at once, and returns their results. The test is run twice, with each starting first.
pub fn race<A: Owned, B: Owned>(one: concurrent fn() -> A, other: concurrent fn() -> B) -> (A, B) {
  if each(false, true) { return tasks.all(one, other) }
  (b, a) = tasks.all(other, one)
  (a, b)
}

// Sends a request whose body is slow to arrive, and another while the server waits for that.
// Returns the first one's reply.
pub fn overtaken(take slow: Call, by: Call) -> Reply {
  slow.send_duration = 500ms
  replies = tasks.map_index(2, at => {
    if at == 0 { return slow.send() }
    _ = tasks.sleep(100ms)
    by.send()
  })

  expect replies[1].status() < 300
  replies[0]
}

// Writes straight to the scene's database, for rows that no route would save, or not so quickly.
pub fn seed(statement: sql.Statement) {
  with db.Pool = db.new_pool(), db.Db = test_db.of_scene() {
    db.transaction(tx => tx.execute(statement))
  }
}

// Tries such a write, and returns the rule or constraint that refuses it.
pub fn refusal_of(statement: sql.Statement) -> Text? {
  seed(statement) catch e {
    if e.cause is :rejected { return "{e.log_tag()}" }
    :constraint(name) | :foreign_key(name) | :duplicate(name) = e.cause else fail e
    return name
  }

  none
}
