import keys
import server/scenarios
import ./scenes { ids_in, join, spare, with_server }

with scenarios
with keys.Keys, KeyChecks = scenes.fake_keys()

test "households with room are suggested, the likeliest first" {
  with_server(() => {
    keeper = join("keeper", "Isola", has_room: true)
    unlucky = join("unlucky", "Isola", has_room: true)
    far = join("far", "Navigli", has_room: true)
    busy = join("busy", "isola", has_room: true)
    idle = join("idle", "Isola", has_room: true)
    _ = join("full", "Isola")
    mother = keeper.grow("acquired", more: spare)
    _ = keeper.grow("cutting", mother)
    unlucky.lose(unlucky.grow("cutting", mother))
    _ = busy.grow("sowing", mother)
    idle.lose(idle.grow("acquired"))

    found = keeper.client.get("/lines/{mother}/new-keepers")
    expect ids_in(found, "household.id")
      == [idle.household_id, busy.household_id, far.household_id, unlucky.household_id]
    expect found.json_at("spare_plant_ids") == "[{mother}]"
    expect found.json_at("items.3.has_lost_it_before") == "true"
  })
}

test "nobody is suggested for a line that's safe or lost" {
  with_server(() => {
    (anna, bruno) = (join("anna"), join("bruno"))
    _ = join("carla", has_room: true)
    mother = anna.grow("acquired")
    cutting = bruno.grow("cutting", mother)
    path = "/lines/{mother}/new-keepers"
    expect anna.client.get(path).body == `{"safety":"safe","spare_plant_ids":[],"items":[]}`
    anna.lose(mother)
    expect anna.client.get(path).int_at("items.size") == 1
    bruno.lose(cutting)
    expect anna.client.get(path).body == `{"safety":"lost","spare_plant_ids":[],"items":[]}`
    expect anna.client.get("/lines/{cutting}/new-keepers").status() == 404
  })
}

test "only the ten likeliest are suggested" {
  with_server(() => {
    mother = join("keeper").grow("acquired")
    _ = join("far", "Navigli", has_room: true)
    near = List.filled_by(10, at => join("near{at}", has_room: true))
    expect ids_in(near[0].client.get("/lines/{mother}/new-keepers"), "household.id")
      == near.map(person => person.household_id)
  })
}
