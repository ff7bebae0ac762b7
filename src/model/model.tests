// A slow model of the exchange. It's written from the owner's words and calls none of the program's
// code, so keep the two apart however alike they look.
//
// A household's id, a pot's and a request's are their position plus one.
import json { Json }
import ../scenes { Person }
import ./histories { Place, Word }

pub data Home {
  person: Person,
  place: Place,
  contact: Text,
  has_room: Bool,
  is_expert: Bool = true,
  is_away: Bool = false,
}

pub data Pot {
  home: Int,
  origin: Text,
  parent: Int? = none,
  variety: Word? = none,
  can_spare: Bool = true,
  is_dead: Bool = false,
  has_roots: Bool = true,
}

pub data Opinion { id: Int, expert: Int, pot: Int, word: Word }

pub data Ask {
  home: Int,
  pot: Int,
  origin: Text,
  replaces: Int?,
  status: Text = "asked",
  new_pot: Int? = none,
}

pub fn Ask.is_open(self) -> Bool { @status == "asked" or @status == "promised" }

pub data Model {
  homes: List<Home> = [],
  pots: List<Pot> = [],
  opinions: List<Opinion> = [],
  asks: List<Ask> = [],
}

pub fn Model.status_of(self, at: Int) -> Text {
  if @pots[at].is_dead { return "dead" }
  if @homes[@pots[at].home].is_away { return "departed" }
  if @pots[at].has_roots { "alive" } else { "rooting" }
}

pub fn Model.is_kept(self, at: Int) -> Bool { @status_of(at) == "alive" }

// Two pots are the same plant if their cuttings and divisions go back to the same one.
pub fn Model.first_of(self, at: Int) -> Int {
  if @pots[at].parent is some(parent) and @pots[at].origin != "sowing" {
    @first_of(parent)
  } else {
    at
  }
}

pub fn Model.comes_from(self, at: Int, ancestor: Int) -> Bool {
  at == ancestor or (@pots[at].parent is some(parent) and @comes_from(parent, ancestor))
}

pub fn positions(count: Int) -> List<Int> { List.filled_by(count, at => at) }

pub fn Model.copies_of(self, at: Int) -> List<Int> {
  positions(@pots.size).filter(other => @first_of(other) == @first_of(at))
}

// The ids of the households that have one of these pots, in order.
pub fn Model.homes_of(self, pots: [Int]) -> List<Int> {
  positions(@homes.size)
    .filter(home => pots.any(at => @pots[at].home == home))
    .map(home => home + 1)
}

pub fn Model.keepers_of(self, at: Int) -> List<Int> {
  @homes_of(@copies_of(at).filter(other => @is_kept(other)))
}

pub fn Model.safety_of(self, at: Int) -> Text {
  match @keepers_of(at).size {
    0 => "lost"
    1 => "at_risk"
    else => "safe"
  }
}

pub fn Model.rescuers_of(self, at: Int) -> List<Int> {
  copies = @copies_of(at)
  keepers = @keepers_of(at)
  positions(@homes.size)
    .filter(home => {
      copies.any(pot => @pots[pot].home == home and @status_of(pot) == "rooting")
        or @asks.any(ask => ask.home == home and ask.is_open() and copies.has(ask.pot))
    })
    .map(home => home + 1)
    .filter(id => not keepers.has(id))
}

pub fn Model.spares_in(self, at: Int) -> List<Int> {
  @copies_of(at).filter(other => @is_kept(other) and @pots[other].can_spare)
}

pub fn Model.successor_of(self, lost: Int) -> Int? {
  if not @pots[lost].is_dead { return none }
  @copies_of(lost)
    .filter(at => @is_kept(at) and @asks.any(ask => ask.new_pot == at and ask.replaces == lost))
    .min()
}

// The pots from one copy to another: up to the nearest that both come from, and then down.
pub fn Model.way(self, from: Int, to: Int) -> List<Int> {
  if from == to { return [from] }
  if @comes_from(to, from) { return @way(to, from).reversed() }
  [from] + @way(@pots[from].parent else panic("copies come from one pot"), to)
}

pub fn Model.opinions_of(self, at: Int) -> List<Opinion> {
  @opinions.filter(opinion => @first_of(opinion.pot) == @first_of(at))
}

pub fn Model.identified_as(self, at: Int) -> Text? {
  opinions = @opinions_of(at)
  first = try opinions.first()
  if opinions.all(other => other.word.meant == first.word.meant) {
    copy first.word.typed
  } else {
    none
  }
}

pub data Usage is Json { name: Text, expert_ids: List<Int>, plant_ids: List<Int> }

// Each name is given by what it means, and everything is in order.
pub fn Model.names_of(self, at: Int) -> List<Usage> {
  kept = @copies_of(at).filter(other => @is_kept(other))
  opinions = @opinions_of(at)
  meanings = Set.of(Word.all.map(word => copy word.meant)).keys().sorted()
  meanings
    .map(name => Usage {
      expert_ids: positions(@homes.size)
        .filter(home => opinions.any(one => one.expert == home and one.word.meant == name))
        .map(home => @homes[home].person.id),
      plant_ids: kept
        .filter(pot => @pots[pot].variety is some(word) and word.meant == name)
        .map(pot => pot + 1),
      name,
    })
    .filter(usage => usage.expert_ids.size + usage.plant_ids.size > 0)
}

pub fn Model.has_clash(self, at: Int) -> Bool { @names_of(at).size > 1 }

pub data WithId is Json { id: Int }

pub data Suggestion is Json {
  household: WithId,
  has_lost_it_before: Bool,
  is_near_keeper: Bool,
  living_plants: Int,
}

pub fn Model.suggestions_for(self, at: Int) -> List<Suggestion> {
  [keeper_id] = @keepers_of(at) else return []
  near = @homes[keeper_id - 1].place.meant
  rescuers = @rescuers_of(at)
  positions(@homes.size)
    .filter(home => @homes[home].has_room and home + 1 != keeper_id and not rescuers.has(home + 1))
    .map(home => Suggestion {
      household: WithId { id: home + 1 },
      has_lost_it_before: @copies_of(at).any(pot => @pots[pot].home == home),
      is_near_keeper: @homes[home].place.meant == near,
      living_plants: positions(@pots.size).count(pot => @pots[pot].home == home and @is_kept(pot)),
    })
    .sorted_by(one => (one.has_lost_it_before, not one.is_near_keeper, one.living_plants))
    .first_items(10)
}
