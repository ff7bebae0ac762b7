// One household's request for a piece of another's plant.
import json { Json }
import sql { Row }
import ./access { HouseholdId, PlantId, RequestId }
import ./plant { Origin }

pub type Status = asked | promised | declined | cancelled | received | lapsed
pub Status is Json
pub Status is Row

pub data Request is Row {
  id: RequestId,
  plant_id: PlantId,
  giver_id: HouseholdId,
  asker_id: HouseholdId,
  label: Text,  // For the new pot.
  origin: Origin,
  status: Status,
  new_plant_id: PlantId?,
  replaces_id: PlantId?,  // The asker's lost plant, which the piece is to replace.
}

pub Request is Json { writes_null = true }

// The statuses that a member can send.
pub table Answer | status: Status | is_the_givers: Bool {
  promised       | :promised      | true
  declined       | :declined      | true
  cancelled      | :cancelled     | false
  received       | :received      | false
}

pub Answer is Json
claim every answer: Answer { answer.status.name == answer.name }

table may_follow(answer: Answer, current: Status) -> Bool {
  :promised               | :asked              => true
  :declined or :cancelled | :asked or :promised => true
  :received               | :promised           => true
  _                       | _                   => false
}

pub type Verdict = accepted | repeated | wrong_household | wrong_status

pub fn Request.verdict_on(self, answer: Answer, by: HouseholdId) -> Verdict {
  claim (result is :wrong_household)
    == (by != if answer is :promised | :declined { @giver_id } else { @asker_id })
  claim if result is not :wrong_household {
    (result is :repeated) == (@status == answer.status)
      and (result is :accepted) == match answer {
        :promised => @status is :asked
        :declined | :cancelled => @status is :asked | :promised
        :received => @status is :promised
      }
  }

  // Nobody promises for the giver, takes a piece that wasn't promised or reopens a closed request.
  claim if result is :accepted {
    @status is :asked | :promised
      and (answer.status is not :promised or by == @giver_id)
      and (answer.status is not :received or @status is :promised)
  }

  sender = if answer.is_the_givers { @giver_id } else { @asker_id }
  if by != sender { return :wrong_household }
  if @status == answer.status { return :repeated }
  if may_follow(answer, @status) { :accepted } else { :wrong_status }
}
