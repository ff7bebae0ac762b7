import keys
import tasks
import server/scenarios { wait }
import ./scenes {
  Pair, bad_field_in, conflict_in, ids_in, join, join_household, rooting, seed, spare, with_server,
}

with scenarios
with keys.Keys, KeyChecks = scenes.fake_keys()

test "a cutting or a division joins its parent's line, and a seedling founds one" {
  with_server(() => {
    (anna, bruno) = (join("anna"), join("bruno"))
    mother = anna.grow("acquired")
    cutting = bruno.grow("cutting", mother)
    division = anna.grow("division", cutting)
    seedling = bruno.grow("sowing", mother)
    from_packet = anna.grow("sowing")
    _ = anna.grow("cutting", seedling)

    expect ids_in(anna.client.get("/plants"), "line_id")
      == [mother, mother, mother, seedling, from_packet, seedling]
    listed = anna.client.get("/plants?line_id={mother}&household_id={anna.household_id}")
    expect ids_in(listed) == [mother, division]
    expect ids_in(anna.client.get("/plants?parent_id={mother}")) == [cutting, seedling]
    expect anna.client.get("/plants/{cutting}").int_at("household_id") == bruno.household_id
    expect anna.client.get("/plants/99").status() == 404
  })
}

test "a plant's parent has to fit its origin" {
  with_server(() => {
    anna = join("anna")
    mother = anna.grow("acquired")
    for refused in [
      anna.record("cutting"),
      anna.record("division"),
      anna.record("acquired", mother),
      anna.record("cutting", 99),
      anna.record("sowing", 99),
    ] {
      expect bad_field_in(refused) == "parent_id"
    }
  })
}

test "a plant can't start after today, in Milan" {
  with_server(() => {
    anna = join("anna")
    tomorrow = `"started_on":"2027-03-02"`
    expect bad_field_in(anna.record("acquired", more: tomorrow)) == "started_on"
    wait(14h + 30m)  // It's now 23:30 in London.
    expect anna.record("acquired", more: tomorrow).text_at("started_on") == "2027-03-02"
  })
}

test "a new plant is refused for its date, then rooting, then its parent, then being spared" {
  with_server(() => {
    Pair { rossi, a, .. } = Pair()
    both = "{rooting},{spare}"
    expect bad_field_in(rossi.record("sowing", 99, `"started_on":"2999-01-01",` + both))
      == "started_on"
    expect bad_field_in(rossi.record("sowing", 99, both)) == "is_rooting"
    expect bad_field_in(rossi.record("cutting", 99, both)) == "parent_id"
    expect conflict_in(rossi.record("cutting", a, both)) == "not_alive"
    accepted = rossi.record("cutting", a, rooting)
    expect accepted.status() == 201 and accepted.text_at("status") == "rooting"
  })
}

test "a retry doesn't record a plant twice, even if a reply is lost" {
  with_server(() => {
    var anna = join("anna")
    anna.client = anna.client.with_header("idempotency-key", "k")
    _ = simulate(only: [:lost_reply], () => anna.record("acquired"))
    expect anna.record("acquired").status() == 201
    expect anna.client.get("/plants").int_at("items.size") == 1
  })
}

test "a household's last free place goes to one plant, even if several are recorded at once" {
  with_server(() => {
    (anna, bruno) = (join("anna"), join("bruno"))
    partner = join_household("aldo", anna.household_id)
    seed("""
      insert into plant (household_id, label, origin, can_spare, status, died_on)
      select {anna.household_id}, 'rosemary', 'acquired', false, 'dead', date '2020-01-01'
      from generate_series(1, 4999)
      """)

    people = [anna, partner, anna, bruno]
    statuses = tasks.map_index(4, at => people[at].record("acquired").status())
    expect statuses[..3].sorted() == [201, 409, 409] and statuses[3] == 201
  })
}
