// Chooses the copies to offer in place of a lost plant.
import ./lineage {
  Chain, Line, crosses_no_sowing, has_unique_ids, is_chain, is_family_tree, is_sown_from,
}
import ./plant { Plant }

const max_offers = 20

// `via` leads from this plant back to the lost one.
pub data Offer { plant: Plant, via: Chain }

spec fn may_be_offered(candidate: Plant, lost: Plant) -> Bool {
  candidate.status is :alive and candidate.can_spare and candidate.id != lost.id
}

spec fn is_offered(offers: [Offer], candidate: Plant) -> Bool {
  any offer in offers { offer.plant.household_id == candidate.household_id }
}

spec fn leads_to_a_spare(chain: [Plant], lost: Plant, plants: [Plant]) -> Bool {
  is_chain(chain)
    and (every link in chain { plants.has(link) })
    and chain.first() == lost
    and chain.last() is some(found)
    and may_be_offered(found, lost)
}

// No offer was chosen over `candidate` though it takes a chain of more than `size` plants.
spec fn has_none_farther(offers: [Offer], candidate: Plant, size: Int) -> Bool {
  every offer in offers {
    if offer.plant.household_id == candidate.household_id or not is_offered(offers, candidate) {
      offer.via.plants.size <= size
    }
  }
}

// Returns the nearest copy that each household can spare, for the nearest households.
pub fn offers_for(lost: Plant, plants: [Plant]) -> List<Offer> {
  require plants.has(lost)

  claim every offer in result {
    may_be_offered(offer.plant, lost)
      and is_chain(offer.via.plants)
      and offer.via.plants.first() == offer.plant
      and offer.via.plants.last() == lost
      and (every link in offer.via.plants { plants.has(link) })
  }

  // Nobody is sent for the seedling of the plant they lost, or its parent, by any detour.
  claim if is_family_tree(plants) {
    every offer in result {
      crosses_no_sowing(offer.via.plants)
        and not is_sown_from(offer.plant, lost)
        and not is_sown_from(lost, offer.plant)
    }
  }

  // A full list is twenty different households, so no one balcony can crowd the others out.
  claim result.size <= 20 and result.all_distinct(offer => offer.plant.household_id)

  // Unless the list is full, no household that could help is left out.
  claim if has_unique_ids(plants) and result.size < 20 {
    every chain: List<Plant> {
      if leads_to_a_spare(chain, lost, plants) { is_offered(result, chain[chain.size - 1]) }
    }
  }

  // The nearest come first. No household has a nearer copy than the one that's offered, and none
  // that's left out is nearer than one that's listed.
  claim every later in 0..result.size {
    every earlier in 0..later {
      result[earlier].via.plants.size <= result[later].via.plants.size
    }
  }

  claim if has_unique_ids(plants) {
    every chain: List<Plant> {
      if leads_to_a_spare(chain, lost, plants) {
        has_none_farther(result, chain[chain.size - 1], chain.size)
      }
    }
  }

  line = Line.around(lost, plants)
  proof lineage.no_sowing_is_crossed(line, plants)
  proof lineage.nearest_come_first(line)
  prove every chain: List<Plant> {
    if has_unique_ids(plants) and leads_to_a_spare(chain, lost, plants) {
      any at in 0..line.copies.size {
        line.copies[at] == chain[chain.size - 1] and line.distance(at) < chain.size
      }
    }
  } by {
    lineage.no_chain_is_shorter(line, plants, chain)
  }

  var offers = List<Offer>()
  for at, candidate in line.copies {
    invariant every i in 0..at {
      if may_be_offered(line.copies[i], lost) {
        is_offered(offers, line.copies[i])
          and has_none_farther(offers, line.copies[i], line.distance(i) + 1)
      }
    }

    invariant every i in at..line.copies.size {
      every offer in offers { offer.via.plants.size <= line.distance(i) + 1 }
    }

    if offers.size == max_offers { break }
    if not candidate.is_on_offer() or candidate.id == lost.id { continue }
    if offers.any(offer => offer.plant.household_id == candidate.household_id) { continue }
    offers.push(Offer { plant: candidate, via: line.chain_from(at) })
  }

  offers
}
