import keys
import sql
import server/scenarios { wait }
import server/test_db
import ./scenes { ints_in, join, with_server }

with scenarios
with keys.Keys, KeyChecks = scenes.fake_keys()

test "a cutting or a division joins its parent's line, and a seedling founds one" {
  with_server(() => {
    (anna, bruno) = (join("anna"), join("bruno"))
    mother = anna.grow("acquired")
    cutting = bruno.grow("cutting", mother)
    division = anna.grow("division", cutting)
    seedling = bruno.grow("sowing", mother)
    from_packet = anna.grow("sowing")
    _ = anna.grow("cutting", seedling)

    expect ints_in(anna.client.get("/plants"), "items", "line_id")
      == [mother, mother, mother, seedling, from_packet, seedling]
    listed = anna.client.get("/plants?line_id={mother}&household_id={anna.household_id}")
    expect ints_in(listed, "items", "id") == [mother, division]
    expect ints_in(anna.client.get("/plants?parent_id={mother}"), "items", "id")
      == [cutting, seedling]
    expect anna.client.get("/plants/{cutting}").int_at("household_id") == bruno.household_id
    expect anna.client.get("/plants/99").status() == 404
  })
}

test "a plant's parent has to fit its origin" {
  with_server(() => {
    anna = join("anna")
    mother = anna.grow("acquired")
    for refused in [
      anna.record("cutting"),
      anna.record("division"),
      anna.record("acquired", mother),
      anna.record("cutting", 99),
      anna.record("sowing", 99),
    ] {
      expect refused.status() == 400 and refused.text_at("field") == "parent_id"
    }
  })
}

test "a plant can't start after today, in Milan" {
  with_server(() => {
    anna = join("anna")
    tomorrow = `"started_on":"2027-03-02"`
    expect anna.record("acquired", more: tomorrow).text_at("field") == "started_on"
    wait(14h + 30m)  // It's now 23:30 in London.
    expect anna.record("acquired", more: tomorrow).text_at("started_on") == "2027-03-02"
  })
}

test "a retry doesn't record a plant twice, even if a reply is lost" {
  with_server(() => {
    var anna = join("anna")
    anna.client = anna.client.with_header("idempotency-key", "k")
    _ = simulate(only: [:lost_reply], () => anna.record("acquired"))
    expect anna.record("acquired").status() == 201
    expect anna.client.get("/plants").int_at("items.size") == 1
  })
}

// Sends a statement straight to the scene's database. Returns the constraint that refuses it.
fn refusal_of(statement: sql.Statement) -> Text? {
  with db.Pool = db.new_pool(), db.Db = test_db.of_scene() {
    db.transaction(tx => tx.execute(statement)) catch e {
      :constraint(name) | :foreign_key(name) = e.cause else fail e
      return name
    }
  }

  none
}

test "the database refuses a plant that's in the wrong line" {
  with_server(() => {
    anna = join("anna")
    (mother, stranger) = (anna.grow("acquired"), anna.grow("acquired"))
    (cutting, seedling) = (anna.grow("cutting", mother), anna.grow("sowing", mother))
    expect refusal_of("update plant set inherited_line_id = {stranger} where id = {cutting}")
      == "line_is_the_parents"
    expect refusal_of("update plant set inherited_line_id = null where id = {cutting}")
      == "only_copies_inherit"
    expect refusal_of("update plant set inherited_line_id = {mother} where id = {seedling}")
      == "only_copies_inherit"
    expect refusal_of("update plant set parent_id = null where id = {cutting}")
      == "parent_fits_origin"
  })
}
