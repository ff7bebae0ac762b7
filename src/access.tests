// These tests find each route by themselves, including any that are added later.
import keys
import server/access_test { Customer }
import server/request_search
import server/scenarios { Call }
import server/test_db
import ./scenes { Person, join, join_household, organizer, overtaken, rooting, spare, with_server }

with scenarios
with keys.Keys, KeyChecks = scenes.fake_keys()

// A household with an expert and a plain member, and a neighbor whose records they mustn't change.
fn set_up(name: Str) -> Customer {
  expert = join(name, is_expert: true)
  member = join_household("{name}-junior", expert.household_id)
  neighbor = join("{name}-neighbor", has_room: true, is_expert: true)
  leaver = join_household("{name}-leaver", expert.household_id)

  mother = expert.grow("acquired", more: `"is_rooting":false,` + spare)
  cutting = member.grow("cutting", mother, `"variety":"Arp",` + spare)
  _ = neighbor.identify(neighbor.grow("sowing", mother), "Gorizia")
  _ = expert.identify(mother, name)
  _ = member.correct(cutting, "division", mother)
  _ = neighbor.grow("cutting", mother, rooting)
  leaver.lose(leaver.grow("division", mother))
  piece = neighbor.receive(neighbor.get_promise(expert, mother))
  _ = expert.answer(neighbor.ask(mother), "declined")
  _ = neighbor.ask(mother)
  outsider = join("{name}-outsider")
  _ = outsider.get_promise(neighbor, neighbor.grow("acquired", more: spare))
  mint = neighbor.grow("acquired", more: spare)
  lost_mint = member.grow("cutting", mint)
  member.lose(lost_mint)
  _ = member.answer(member.ask(mint, to_replace: lost_mint), "cancelled")
  _ = member.request(mint, `{"label":"Mint","origin":"division"}`)
  _ = neighbor.grow("acquired", more: spare)
  for list in ["/households", "/members", "/plants", "/lines", "/requests"] {
    _ = member.client.get("{list}?after={member.client.get("{list}?limit=1").text_at("next")}")
  }

  // One loses their token, and the other's whole household leaves.
  expect organizer().delete("/members/{leaver.id}/token").status() == 204
  emigrant = join("{name}-emigrant", has_room: true, is_expert: true)
  _ = emigrant.identify(emigrant.grow("cutting", mother, spare), name)
  emigrant.leave()

  people = [expert.client, member.client]
  Customer {
    people,
    staff: [organizer()],
    staff_only: ["POST /households", "/households/:id/departure", "POST PATCH DELETE /members/*"],
    refused: [
      (member.client, "PUT /plants/:id/identification"),
      (leaver.client, "/* except /healthz"),
      (emigrant.client, "/* except /healthz"),
    ],
    never_changes: [
      (people, "select member::text from member"),
      (people, "select * from household where id = {neighbor.household_id}"),
      (people, "select * from plant where household_id = {neighbor.household_id}"),
      (people, "select * from identification where expert_id = {neighbor.id}"),
      ([member.client], "select * from identification"),
      (people, "select * from request where asker_id = {outsider.household_id}"),
      (
        [expert.client, member.client, organizer()],
        "select * from request where new_plant_id = {piece}",
      ),
      (people, "select * from household where has_left"),
      (people, "select * from plant where household_id = {emigrant.household_id}"),

      // These leave out what a departure changes, and what the organizer may correct after one.
      (
        [organizer()],
        "select name, neighborhood, contact from household where id = {expert.household_id}",
      ),
      (
        [organizer()],
        "select origin, parent_id from plant where household_id = {expert.household_id} order by id",
      ),
      (
        [organizer()],
        "select id, household_id, label, variety, started_on, died_on, has_rooted from plant order by id",
      ),
    ],
    never_sees: [
      (people, "select encode(token_hash, 'hex') from member"),
      (people, "select encode(token_hash, 'base64') from member"),
      (people, "select contact from household where has_left"),
    ],
  }
}

test "no route lets a member change what isn't theirs" {
  set_time_limit(5m)
  access_test.run(with_server, set_up, [:shared("/*")], read_rows: test_db.rows)
}

test "no request breaks a rule or gets a 500" (seed: request_search.Seed) {
  set_time_limit(5m)
  request_search.run(with_server, seed, set_up)
}

type Loss = revoked | replaced | departed

fn Loss.befall(self, person: Person) -> Call {
  match self {
    :revoked => organizer().new_request("DELETE", "/members/{person.id}/token", "")
    :replaced => organizer().new_request("POST", "/members/{person.id}/token", "")
    :departed => organizer().new_request("PUT", "/households/{person.household_id}/departure", "")
  }
}

test "no write begins once its caller has lost access, even if it was sent before" {
  loss = each(Loss.all)
  with_server(() => {
    for (method, pattern) in scenarios.served_routes() {
      if method == "GET" { continue }

      // Each of them has one of everything, so their records all have the same id.
      person = join("anna", is_expert: true)
      expect person.identify(person.grow("acquired"), "Arp").int_at("id") == person.id
      write = person.client.new_request(method, pattern.replace(":id", "{person.id}"), `{}`)
      is_for_organizer = pattern == "/households"
        or pattern.ends_with("/departure")
        or pattern.starts_with("/members")

      expect overtaken(write, by: loss.befall(person)).status()
        == if is_for_organizer { 403 } else { 401 }
    }
  })
}
