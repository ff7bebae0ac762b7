// Follows the links up and down from a plant, to find all of its copies.
import ./access { PlantId }
import ./plant { Plant }

// ## What it means to be a copy

pub spec fn is_piece_of(child: Plant, parent: Plant) -> Bool {
  child.parent_id == some(parent.id) and child.origin is :cutting | :division
}

// It makes no difference whether either is alive.
pub spec fn are_linked(a: Plant, b: Plant) -> Bool { is_piece_of(a, b) or is_piece_of(b, a) }

// Only cuttings and divisions lie between the first of these plants and the last.
pub spec fn is_chain(chain: [Plant]) -> Bool {
  every i in 1..chain.size { are_linked(chain[i - 1], chain[i]) }
}

pub spec fn has_unique_ids(plants: [Plant]) -> Bool {
  every a in plants {
    every b in plants {
      if a.id == b.id { a == b }
    }
  }
}

// No cutting or division leads from one of `copies` to a plant that they leave out.
pub spec fn is_closed(copies: [Plant], plants: [Plant]) -> Bool {
  every found in copies {
    every other in plants {
      if are_linked(found, other) { copies.has(other) }
    }
  }
}

// ## What it means to cross a sowing

// `generation` numbers the plants so that each parent comes before its offspring.
spec fn parents_come_first(plants: [Plant], generation: Map<PlantId, Int>) -> Bool {
  every child in plants {
    if child.parent_id is some(parent) {
      (generation.get(parent) else 0) < (generation.get(child.id) else 0)
    }
  }
}

// No two plants share an id, and none is its own ancestor. The database sees to both.
pub spec fn is_family_tree(plants: [Plant]) -> Bool {
  has_unique_ids(plants)
    and any generation: Map<PlantId, Int> { parents_come_first(plants, generation) }
}

pub spec fn is_sown_from(seedling: Plant, parent: Plant) -> Bool {
  seedling.origin is :sowing and seedling.parent_id == some(parent.id)
}

// A seedling is never together with its parent, another seedling or a plant from outside.
pub spec fn crosses_no_sowing(group: [Plant]) -> Bool {
  every seedling in group {
    every other in group {
      if seedling.origin is :sowing {
        not is_sown_from(seedling, other)
          and (other == seedling or other.origin is :cutting | :division)
      }
    }
  }
}

// ## Finding the copies

// A plant and its copies, living or dead. The plant comes first, and then the nearest.
pub type Line { pub readonly copies: List<Plant>, reached_from: List<Size> }
  claim @copies.size >= 1 and @reached_from.size == @copies.size

  // Each copy is linked to an earlier one, and so by a chain to the first.
  claim every at in 1..@copies.size {
    @reached_from[at] < at and are_linked(@copies[@reached_from[at]], @copies[at])
  }

  // The neighbors of one copy are all added before those of the next.
  claim every later in 0..@copies.size {
    every earlier in 0..later { @reached_from[earlier] <= @reached_from[later] }
  }

// How many links the walk followed to get to `copies[at]`.
pub spec fn Line.distance(self, at: Size) -> Int {
  decreases at
  claim result >= 0

  if at == 0 or at >= @copies.size { 0 } else { 1 + @distance(@reached_from[at]) }
}

// Each neighbor of the first `count` copies was reached from that copy, or from an earlier one.
spec fn Line.has_visited(self, count: Int, plants: [Plant]) -> Bool {
  every from in 0..min(count, @copies.size) {
    every other in plants {
      if are_linked(@copies[from], other) {
        any at in 0..@copies.size { @copies[at].id == other.id and @reached_from[at] <= from }
      }
    }
  }
}

// This is what makes each `distance` the shortest there is.
pub spec fn Line.takes_no_detour(self, plants: [Plant]) -> Bool {
  @has_visited(@copies.size, plants)
}

fn copied_from(plant: Plant) -> PlantId? {
  if plant.origin.makes_a_copy { plant.parent_id } else { none }
}

// Positions in a list of plants, by an id that each has.
type Index = Map<PlantId?, List<Size>>

fn index_of(ids: [PlantId?]) -> Index {
  claim every id: PlantId? {
    every at: Size {
      (result.get(id) else []).has(at) == (at < ids.size and ids[at] == id)
    }
  }

  List.filled_by(ids.size, at => Size(at)).group_by(at => ids[at])
}

// Finds the plants that are one link away from a plant, without searching them all.
type Links { plants: [Plant], by_id: Index, by_source: Index }
  claim every id: PlantId? {
    every at: Size {
      (@by_id.get(id) else []).has(at) == (at < @plants.size and some(@plants[at].id) == id)
    }
  }

  claim every id: PlantId? {
    every at: Size {
      (@by_source.get(id) else []).has(at) == (at < @plants.size and copied_from(@plants[at]) == id)
    }
  }

fn Links.among(plants: [Plant]) -> Links {
  claim result.plants == plants

  Links {
    plants,
    by_id: index_of(plants.map(plant => some(plant.id))),
    by_source: index_of(plants.map(plant => copied_from(plant))),
  }
}

fn Links.next_to(self, plant: Plant) -> List<Plant> {
  claim every other in result { @plants.has(other) and are_linked(plant, other) }
  claim every other in @plants {
    if are_linked(plant, other) { result.has(other) }
  }

  above = @by_id.get(copied_from(plant)) else []
  below = @by_source.get(some(plant.id)) else []
  (above + below).map(at => @plants[at])
}

// There's one of these copies for each id, and no other.
spec fn has_each_once(copies: [Plant], ids: Set<PlantId>) -> Bool {
  copies.all_distinct(found => found.id)
    and (every found in copies { ids.has(found.id) })
    and every id in ids {
      any found in copies { found.id == id }
    }
}

// The line of `start`, which is one of `plants`. The others may be any plants, in any order.
pub fn Line.around(start: Plant, plants: [Plant]) -> Line {
  require plants.has(start)
  claim result.copies[0] == start
  claim every found in result.copies { plants.has(found) }
  claim if has_unique_ids(plants) { is_closed(result.copies, plants) }
  claim result.takes_no_detour(plants)
  claim result.copies.all_distinct(found => found.id)

  links = Links.among(plants)
  var line = Line { copies: [start], reached_from: [0] }
  var seen = Set.of([start.id]), at: Size = 0
  while at < line.copies.size {
    invariant line.copies[0] == start and at <= line.copies.size
    invariant line.has_visited(at, plants)

    line.reach(at, links.next_to(line.copies[at]), edit seen)

    prove every id in seen {
      any i in 0..line.copies.size { line.copies[i].id == id and line.reached_from[i] <= at }
    }

    // The earlier copies have kept their neighbors, and this one now has its own.
    prove every other in plants {
      if are_linked(line.copies[at], other) {
        any i in 0..line.copies.size {
          line.copies[i].id == other.id and line.reached_from[i] <= at
        }
      }
    }

    at += 1
  }

  line
}

// Adds those neighbors of `copies[from]` that haven't been seen yet.
fn Line.reach(edit self, from: Size, neighbors: [Plant], edit seen: Set<PlantId>) {
  proved require from < @copies.size and every earlier in @reached_from { earlier <= from }
  proved require every next in neighbors { are_linked(@copies[from], next) }
  proved require has_each_once(@copies, seen)

  claim has_each_once(@copies, seen)
  claim @copies.size >= (old @copies).size
  claim every i in 0..(old @copies).size { @copies[i] == (old @copies)[i] }
  claim every i in (old @copies).size..@copies.size { neighbors.has(@copies[i]) }
  claim every i in 0..(old @copies).size { @reached_from[i] == (old @reached_from)[i] }
  claim every earlier in @reached_from { earlier <= from }
  claim every id in old seen { seen.has(id) }
  claim every next in neighbors { seen.has(next.id) }

  for next in neighbors {
    if seen.add(next.id) {
      @copies.push(next)
      @reached_from.push(from)
    }
  }
}

// The ids of plants that only cuttings and divisions lie between.
pub type Chain { pub readonly ids: List<PlantId>, pub readonly plants: ProofOnly<List<Plant>> }
  claim is_chain(@plants) and @ids == @plants.map(link => link.id)

// The chain from `copies[at]` back to the line's first plant, including both.
pub fn Line.chain_from(self, at: Size) -> Chain {
  require at < @copies.size
  claim result.plants.first() == @copies[at] and result.plants.last() == @copies[0]
  claim every link in result.plants { @copies.has(link) }
  claim result.plants.size == @distance(at) + 1

  var ids: List<PlantId> = [@copies[at].id], back = at
  spec var chain: List<Plant> = [@copies[at]]
  while back > 0 {
    // `chain` is the way back so far. Only its ids are kept at run time.
    invariant back < @copies.size and is_chain(chain) and ids == chain.map(link => link.id)
    invariant chain.first() == @copies[at] and chain.last() == @copies[back]
    invariant chain.size + @distance(back) == @distance(at) + 1

    back = @reached_from[back]
    ids.push(@copies[back].id)
    spec chain = chain + [@copies[back]]
  }

  Chain { ids, plants: proof_only(chain) }
}

// ## What follows from that

// A line has every plant that a chain leads to, however long it is.
pub proof fn no_copy_is_missed(copies: [Plant], plants: [Plant], chain: [Plant]) {
  require is_closed(copies, plants) and is_chain(chain), every link in chain { plants.has(link) }
  require chain.size > 0 and copies.has(chain[0])
  claim every i in 0..chain.size { copies.has(chain[i]) }
}

pub proof fn nearest_come_first(line: Line) {
  claim every later in 0..line.copies.size {
    every earlier in 0..=later { line.distance(earlier) <= line.distance(later) }
  }
}

// No chain gets to a copy in fewer links than the walk did.
pub proof fn no_chain_is_shorter(line: Line, plants: [Plant], chain: [Plant]) {
  require has_unique_ids(plants) and line.takes_no_detour(plants),
    every found in line.copies { plants.has(found) }
  require is_chain(chain), every link in chain { plants.has(link) }
  require chain.size > 0 and chain[0] == line.copies[0]
  claim any at in 0..line.copies.size {
    line.copies[at] == chain[chain.size - 1] and line.distance(at) < chain.size
  }

  nearest_come_first(line)
  if chain.size > 1 { no_chain_is_shorter(line, plants, chain[..chain.size - 1]) }
}

// However a chain winds up and down from a seedling, it only reaches pieces that descend from it.
proof fn only_pieces_follow(chain: [Plant], generation: Map<PlantId, Int>) {
  require chain.size > 0
    and chain[0].origin is :sowing
    and is_chain(chain)
    and has_unique_ids(chain)
    and parents_come_first(chain, generation)

  claim every link in chain { chain[0].parent_id != some(link.id) }
  claim every link in chain { link == chain[0] or link.origin is :cutting | :division }

  prove every i in 0..chain.size {
    chain[i] == chain[0] or any j in 0..i { is_piece_of(chain[i], chain[j]) }
  }

  prove every i in 0..chain.size {
    (generation.get(chain[i].id) else 0) >= (generation.get(chain[0].id) else 0)
  }
}

// A chain between any two of a line's copies.
spec fn Line.chain_between(self, from: Size, to: Size) -> [Plant] {
  require from < @copies.size and to < @copies.size
  decreases from + to
  claim result.size > 0 and result[0] == @copies[from] and result[result.size - 1] == @copies[to]
  claim is_chain(result) and every link in result { @copies.has(link) }

  if from == to { return [@copies[from]] }
  if from > to {
    return [@copies[from]] + @chain_between(@reached_from[from], to)
  }

  @chain_between(from, @reached_from[to]) + [@copies[to]]
}

// `plants` may be all that the exchange has, and not just those that the line was found among.
pub proof fn no_sowing_is_crossed(line: Line, plants: [Plant]) {
  require every found in line.copies { plants.has(found) }
  claim if is_family_tree(plants) { crosses_no_sowing(line.copies) }

  prove every generation: Map<PlantId, Int> {
    every from in 0..line.copies.size {
      every to in 0..line.copies.size {
        if has_unique_ids(plants)
            and parents_come_first(plants, generation)
            and line.copies[from].origin is :sowing {
          not is_sown_from(line.copies[from], line.copies[to])
            and (line.copies[to] == line.copies[from]
              or line.copies[to].origin is :cutting | :division)
        }
      }
    }
  } by {
    only_pieces_follow(line.chain_between(from, to), generation)
  }
}
