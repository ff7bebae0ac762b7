import ./access { HouseholdId }
import ./samples { pot }

fn offered(plants: [Plant]) -> List<Int> {
  offers_for(plants[0], plants).map(offer => offer.plant.id.value)
}

test "a dead plant isn't offered, even if it's marked as spare" {
  dead = Plant { ..pot(2, :cutting, 1), status: :dead }
  expect offered([pot(1), dead, pot(3, :cutting, 2)]) == [3]
}

test "a household is offered once, with the nearest pot that it can spare" {
  same_household = [
    Plant { ..pot(2, :cutting, 1), can_spare: false },
    Plant { ..pot(3, :cutting, 4), household_id: HouseholdId(2) },
    Plant { ..pot(4, :cutting, 2), household_id: HouseholdId(2) },
  ]

  expect offered([pot(1)] + same_household) == [4]
}

test "only the twenty nearest households are offered" {
  chain = [pot(1)] + List.filled_by(30, at => pot(at + 2, :cutting, at + 1))
  expect offered(chain) == List.filled_by(20, at => at + 2)
}
