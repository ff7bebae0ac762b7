import keys
import server/scenarios
import ./scenes { ids_in, join, spare, with_server }

with scenarios
with keys.Keys, KeyChecks = scenes.fake_keys()

test "a lost rosemary is found again through two dead plants" {
  with_server(() => {
    (anna, bruno, carla) = (join("anna"), join("bruno"), join("carla"))
    mother = bruno.grow("acquired", more: spare)
    favorite = anna.grow("cutting", mother)
    sister = bruno.grow("division", mother, spare)
    niece = carla.grow("cutting", sister)
    anna.lose(favorite)
    bruno.lose(mother)
    bruno.lose(sister)

    path = "/plants/{favorite}/replacements"
    expect anna.client.get(path).int_at("items.size") == 0
    _ = carla.client.patch("/plants/{niece}", `{"can_spare":true}`)

    found = anna.client.get(path)
    expect ids_in(found, "plant.id") == [niece]
    expect found.text_at("items.0.household.contact") == "carla@example.org"
    expect found.json_at("items.0.via") == "[{niece},{sister},{mother},{favorite}]"
  })
}

test "a seedling and its parent don't replace each other, whatever they're called" {
  with_server(() => {
    (anna, bruno) = (join("anna"), join("bruno"))
    named = `"variety":"Tuscan Blue",` + spare
    mother = anna.grow("acquired", more: named)
    seedling = bruno.grow("sowing", mother, named)
    _ = bruno.grow("sowing", mother, named)
    cutting = anna.grow("cutting", seedling, named)

    expect anna.client.get("/plants/{mother}/replacements").int_at("items.size") == 0
    expect ids_in(anna.client.get("/plants/{seedling}/replacements"), "plant.id") == [cutting]
    expect anna.client.get("/plants/99/replacements").status() == 404
  })
}
