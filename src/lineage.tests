import ./samples { ids_of, pot }

// 1 ── 2 ── 4      A solid link is a cutting or a division, and a dotted one is a sowing.
// ├─── 3 ── 5
// └┄┄┄ 6 ── 7
fn family() -> List<Plant> {
  [
    pot(1),
    pot(2, :cutting, 1),
    pot(3, :division, 1),
    pot(4, :cutting, 2),
    pot(5, :cutting, 3),
    pot(6, :sowing, 1),
    pot(7, :cutting, 6),
  ]
}

fn line_of(id: Int) -> Line { Line.around(family()[id - 1], family()) }

test "the walk goes up and then down, nearest first" {
  expect ids_of(line_of(4).copies) == [4, 2, 1, 3, 5]
  expect line_of(4).chain_from(4).ids.map(id => id.value) == [5, 3, 1, 2, 4]
  expect line_of(4).chain_from(0).ids.map(id => id.value) == [4]
}

test "a sowing stops the walk in both directions" {
  expect ids_of(line_of(1).copies) == [1, 2, 3, 4, 5]
  expect ids_of(line_of(7).copies) == [7, 6]
}

test "the order of the plants doesn't change who is found" {
  expect ids_of(Line.around(family()[3], family().reversed()).copies) == [4, 2, 1, 3, 5]
}
