import ./helpers { baker, cheese, florist, slate_of }

expect find_circles(slate_of([])).is_empty()

expect find_circles(slate_of([(baker, florist, 1), (florist, cheese, 1), (baker, cheese, 1)]))
  .is_empty()

test "circles that share a debt are each found once, and the one that wipes more comes first" {
  slate = slate_of([
    (baker, florist, 9),
    (florist, cheese, 9),
    (cheese, baker, 5),
    (cheese, :runner, 4),
    (:runner, baker, 6),
  ])
  circles = find_circles(slate)
  expect circles.size == 2
  expect circles[0] == [baker, florist, cheese, :runner]
  expect circles[1] == [baker, florist, cheese]
}

const members = [Party.runner, baker, florist, cheese]

// Every way to seat three or four of them in a ring.
const rings: List<List<Int>> = [
  [0, 1, 2], [0, 2, 1], [0, 1, 3], [0, 3, 1], [0, 2, 3], [0, 3, 2], [1, 2, 3], [1, 3, 2],
  [0, 1, 2, 3], [0, 1, 3, 2], [0, 2, 1, 3], [0, 2, 3, 1], [0, 3, 1, 2], [0, 3, 2, 1],
]

test "however four people owe each other, every circle is found once" {
  for pattern in 0..3.pow(6) {
    var debts = List<(Party, Party, Int)>(), digits = pattern
    for (a, b) in [(0, 1), (2, 3), (0, 2), (1, 3), (0, 3), (1, 2)] {
      if digits % 3 == 1 { debts.push((members[a], members[b], 5)) }
      if digits % 3 == 2 { debts.push((members[b], members[a], 5)) }
      digits /= 3
    }

    found = find_circles(slate_of(debts))
    real = rings
      .map(ring => links_of(ring.map(i => members[i])))
      .filter(links => links.all(((debtor, creditor)) => debts.has((debtor, creditor, 5))))
    expect found.size == real.size
    expect real.all(links => found.any(circle => Set.of(links_of(circle)) == Set.of(links)))
  }
}

fn links_of(ring: [Party]) -> List<(Party, Party)> {
  List.filled_by(ring.size, i => (ring[i], ring[(i + 1) % ring.size]))
}
