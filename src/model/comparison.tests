// Compares what the server shows with what the model has.
import json { Json }
import ../scenes { look_up }
import ./histories { Word }
import ./model { Model, Suggestion, Usage, WithId, positions }

// The parts of the replies that the model has an answer for.

data Household is Json { contact: Text?, has_room: Bool, has_left: Bool }
data Summary is Json { safety: Text, identified_as: Text?, has_clash: Bool }
data Identification is Json { id: Int, plant_id: Int, expert_id: Int, name: Text }
pub data Offer is Json { plant: WithId, household: WithId, via: List<Int> }

data Plant is Json {
  id: Int,
  household_id: Int,
  origin: Text,
  parent_id: Int?,
  variety: Text?,
  status: Text,
  can_spare: Bool,
  line_id: Int,
  line: Summary,
  replaced_by: Int?,
}

data Line is Json {
  id: Int,
  safety: Text,
  keepers: List<Int>,
  rescuers: List<Int>,
  living_plants: Int,
  identified_as: Text?,
  identifications: List<Identification>,
  has_clash: Bool,
  names: List<Usage>,
}

data Request is Json {
  id: Int,
  plant_id: Int,
  giver_id: Int,
  asker_id: Int,
  origin: Text,
  status: Text,
  new_plant_id: Int?,
  replaces_id: Int?,
}

data NewKeepers is Json { safety: Text, spare_plant_ids: List<Int>, items: List<Suggestion> }

pub fn items_at<T: Json + Owned>(path: Str) -> List<T> {
  json.decode<List<T>>(look_up(path).json_at("items"))
}

fn expect_households(model: Model) {
  expect items_at<Household>("/households") == model.homes.map(home => {
    Household { contact: home.contact, has_room: home.has_room, has_left: home.is_away }
  })

  reader = model.homes.first_where(home => not home.is_away) else return
  shown = json.decode<List<Household>>(reader.person.client.get("/households").json_at("items"))
  expect shown.map(household => household.contact)
    == model.homes.map(home => if home.is_away { none } else { some(home.contact) })
}

pub fn expect_plants(model: Model) {
  listed = items_at<Plant>("/plants")
  expect listed.size == model.pots.size
  for at, pot in model.pots {
    expect listed[at] == Plant {
      id: at + 1,
      household_id: pot.home + 1,
      origin: pot.origin,
      parent_id: pot.parent.map(parent => parent + 1),
      variety: pot.variety.map(word => copy word.typed),
      status: model.status_of(at),
      can_spare: pot.can_spare,
      line_id: model.first_of(at) + 1,
      line: Summary {
        safety: model.safety_of(at),
        identified_as: model.identified_as(at),
        has_clash: model.has_clash(at),
      },
      replaced_by: model.successor_of(at).map(piece => piece + 1),
    }
  }
}

fn expect_requests(model: Model) {
  expect items_at<Request>("/requests") == positions(model.asks.size).map(at => {
    ask = model.asks[at]
    Request {
      id: at + 1,
      plant_id: ask.pot + 1,
      giver_id: model.pots[ask.pot].home + 1,
      asker_id: ask.home + 1,
      origin: ask.origin,
      status: ask.status,
      new_plant_id: ask.new_pot.map(pot => pot + 1),
      replaces_id: ask.replaces.map(pot => pot + 1),
    }
  })
}

// Nothing says which of two equally near copies comes first, so either will do.
pub fn expect_offers(model: Model, lost: Int) {
  ways = model.spares_in(lost).filter(spare => spare != lost).map(spare => model.way(spare, lost))
  var nearest = Map<Int, Int>()  // The size of the shortest way, by household.
  for way in ways.sorted_by(way => way.size) {
    _ = nearest.get_or_insert(model.pots[way[0]].home, way.size)
  }

  offers = items_at<Offer>("/plants/{lost + 1}/replacements")
  expect offers.map(offer => offer.via.size) == nearest.values().first_items(20)
  for offer in offers {
    way = offer.via.map(id => id - 1)
    expect ways.has(way) and offer.plant.id == way[0] + 1
    expect offer.household.id == model.pots[way[0]].home + 1
    expect nearest.swap_remove(offer.household.id - 1) == way.size
  }
}

fn expect_line(model: Model, first: Int, line: Line) {
  names = line.names.map(usage => Usage {
    name: (Word.all.first_where(word => word.typed == usage.name)
      else panic("nobody typed that")).meant,
    expert_ids: usage.expert_ids.sorted(),
    plant_ids: usage.plant_ids.sorted(),
  })

  expect Line { ..line, names: names.sorted_by(usage => usage.name[..]) } == Line {
    id: first + 1,
    safety: model.safety_of(first),
    keepers: model.keepers_of(first),
    rescuers: model.rescuers_of(first),
    living_plants: model.copies_of(first).count(at => model.is_kept(at)),
    identified_as: model.identified_as(first),
    identifications: model.opinions_of(first).map(one => Identification {
      id: one.id,
      plant_id: one.pot + 1,
      expert_id: model.homes[one.expert].person.id,
      name: one.word.typed,
    }),
    has_clash: model.has_clash(first),
    names: model.names_of(first),
  }

  found = json.decode<NewKeepers>(look_up("/lines/{first + 1}/new-keepers").body)
  expect found.safety == model.safety_of(first) and found.items == model.suggestions_for(first)
  expect found.spare_plant_ids.sorted() == model.spares_in(first).map(at => at + 1)
}

pub fn expect_lines(model: Model) {
  firsts = positions(model.pots.size).filter(at => model.first_of(at) == at)
  listed = items_at<Line>("/lines")
  expect listed.size == firsts.size
  for at, first in firsts { expect_line(model, first, listed[at]) }

  for safety in ["", "lost", "at_risk", "safe"] {
    for has_clash in ["", "true", "false"] {
      for has_rescuers in ["", "true", "false"] {
        query = "safety={safety}&has_clash={has_clash}&has_rescuers={has_rescuers}"
        expect items_at<Line>("/lines?{query}") == listed.filter(line => {
          (safety == "" or safety == line.safety)
            and (has_clash == "" or has_clash == "{line.has_clash}")
            and (has_rescuers == "" or has_rescuers == "{line.rescuers.size > 0}")
        })
      }
    }
  }
}

pub fn expect_same(model: Model) {
  expect_households(model)
  expect_plants(model)
  expect_requests(model)
  for at in 0..model.pots.size { expect_offers(model, at) }
  expect_lines(model)
}
