// Chooses the copies to offer in place of a lost plant.
import ./lineage {
  Chain, Line, crosses_no_sowing, has_unique_ids, is_chain, is_family_tree, is_sown_from,
}
import ./plant { Plant }

const max_offers = 20

// `via` leads from this plant back to the lost one.
pub data Offer { plant: Plant, via: Chain }

spec fn could_replace(candidate: Plant, lost: Plant) -> Bool {
  candidate.status is :alive and candidate.can_spare and candidate.id != lost.id
}

spec fn is_offered(offers: [Offer], candidate: Plant) -> Bool {
  any offer in offers { offer.plant.household_id == candidate.household_id }
}

// Returns the nearest copy that each household can spare, for the nearest households.
pub fn offers_for(lost: Plant, plants: [Plant]) -> List<Offer> {
  require plants.has(lost)

  claim every offer in result {
    could_replace(offer.plant, lost)
      and is_chain(offer.via.plants)
      and offer.via.plants.first() == offer.plant
      and offer.via.plants.last() == lost
      and (every link in offer.via.plants { plants.has(link) })
  }

  // Nobody is sent for the seedling of the plant they lost, or its parent, by any detour.
  claim if is_family_tree(plants) {
    every offer in result {
      crosses_no_sowing(offer.via.plants)
        and not is_sown_from(offer.plant, lost)
        and not is_sown_from(lost, offer.plant)
    }
  }

  // A full list is twenty different households, so no one balcony can crowd the others out.
  claim result.size <= 20 and result.all_distinct(offer => offer.plant.household_id)

  // Unless the list is full, no household that could help is left out.
  claim if has_unique_ids(plants) and result.size < 20 {
    every chain: List<Plant> {
      if is_chain(chain)
          and (every link in chain { plants.has(link) })
          and chain.first() == lost
          and chain.last() is some(found)
          and could_replace(found, lost) {
        is_offered(result, found)
      }
    }
  }

  line = Line.around(lost, plants)
  proof lineage.no_sowing_is_crossed(line, plants)
  prove every chain: List<Plant> {
    if has_unique_ids(plants)
        and is_chain(chain)
        and (every link in chain { plants.has(link) })
        and chain.first() == lost {
      line.copies.has(chain[chain.size - 1])
    }
  } by {
    lineage.no_copy_is_missed(line.copies, plants, chain)
  }

  var offers = List<Offer>()
  for at, candidate in line.copies {
    invariant every i in 0..at {
      if could_replace(line.copies[i], lost) { is_offered(offers, line.copies[i]) }
    }

    if offers.size == max_offers { break }
    if not candidate.is_on_offer() or candidate.id == lost.id { continue }
    if offers.any(offer => offer.plant.household_id == candidate.household_id) { continue }
    offers.push(Offer { plant: candidate, via: line.chain_from(at) })
  }

  offers
}
