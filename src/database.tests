// What the database refuses of a plant's links and status, whichever statement writes them. Its
// other rules are tested beside the routes that they back up.
import keys
import server/scenarios
import ./scenes { join, refusal_of, with_server }

with scenarios
with keys.Keys, KeyChecks = scenes.fake_keys()

test "the database refuses new plants that are each other's ancestors" {
  with_server(() => {
    home = join("anna").household_id
    expect refusal_of("""
      insert into plant (id, household_id, label, origin, parent_id, inherited_line_id, can_spare)
      values (1, {home}, 'seedling', 'sowing', 2, null, true),
        (2, {home}, 'its parent, and its cutting', 'cutting', 1, 1, true)
      """)
      == "parent_is_recorded_first"
  })
}

test "the database refuses a plant that's in the wrong line" {
  with_server(() => {
    anna = join("anna")
    (mother, stranger) = (anna.grow("acquired"), anna.grow("acquired"))
    (cutting, seedling) = (anna.grow("cutting", mother), anna.grow("sowing", mother))
    expect refusal_of("update plant set inherited_line_id = {stranger} where id = {cutting}")
      == "line_is_the_parents"
    expect refusal_of("update plant set inherited_line_id = null where id = {cutting}")
      == "only_copies_inherit"
    expect refusal_of("update plant set inherited_line_id = {mother} where id = {seedling}")
      == "only_copies_inherit"
    expect refusal_of("update plant set parent_id = null where id = {cutting}")
      == "parent_fits_origin"
  })
}

test "the database refuses a status that the program couldn't read" {
  with_server(() => {
    id = join("anna").grow("acquired")
    status = each("Alive", "dormant", "")
    expect refusal_of("update plant set status = {status} where id = {id}") == "status_is_known"
  })
}
