// The route that lists the copies on offer in place of a lost plant. The API calls those its
// "replacements".
import error
import json { Json }
import server/db { Tx }
import server/http
import server/row
import server/verbs { Verbs }
import ./access { Household, PlantId, Reader }
import ./offers { offers_for }
import ./plant { Plant }

pub fn add_routes(edit router: http.Router<access.Bearer>) {
  router.query("GET /plants/:id/replacements", list_offers)
}

data OfferView is Json { plant: Plant, household: Household, via: List<PlantId> }
data OfferViews is Json { items: List<OfferView> }

// The plant needn't be dead yet, since its owner may want a spare while it's ailing.
fn list_offers(reader: Reader, edit tx: Tx, id: PlantId) -> OfferViews {
  // The reply is just what `offers_for` chose, so its claims hold of what's sent.
  claim if succeeds {
    any offers_for(_, _) returned offers {
      result.items.size == offers.size and every at, item in result.items {
        item.plant == offers[at].plant and item.via == offers[at].via.ids
      }
    }
  }

  // And they're about the plant that was asked for, and not another of its line.
  claim before offers_for(start, _) { start.id == id }

  plants = tx.all<Plant>("""
    select * from {access.plants()}
    where line_id = (select line_id from {access.plants()} where id = {id}) order by id
    """)

  lost = error.found(plants.first_where(plant => plant.id == id))
  OfferViews {
    items: offers_for(lost, plants).map(offer => OfferView {
      plant: offer.plant,
      household: row.required(
        tx.find<Household>(access.households(reader), offer.plant.household_id)
      ),
      via: offer.via.ids,
    }),
  }
}
