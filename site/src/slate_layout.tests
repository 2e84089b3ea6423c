import random
import ./rules/helpers { baker, cheese, florist, slate_of }

const three_stalls = [Stall.baker, :florist, :cheese]

test "the runner sits at the bottom, then those with the morning's debts, and then the rest" {
  seats = seating(slate_of([(cheese, baker, 5)]), three_stalls)
  expect seats.map(seat => seat.party) == [Party.runner, cheese, baker, florist]
  expect seats.map(seat => (seat.at.x.round(), seat.at.y.round()))
    == [(0.0, 72.0), (-108.0, 0.0), (0.0, -72.0), (108.0, 0.0)]
}

// The florist is 144 straight above the runner, so the best spot is 9 + 43.2 along.
test "an arrow that's by itself has its amount at the best spot" {
  arrows = arrows_of(slate_of([(:runner, florist, 7)]), seating(Slate(), three_stalls))
  expect arrows.map(arrow => (arrow.line.degrees(), arrow.amount_at)) == [(-90.0, some(52.0))]
  expect not is_crowded(arrows)
}

test "a slate is crowded by a tenth arrow, or by one that has no room for its amount" {
  written = arrows_of(slate_of([(:runner, florist, 7)]), seating(Slate(), three_stalls))[0]
  expect not is_crowded([]) and not is_crowded(List.filled(9, written))
  expect is_crowded(List.filled(10, written))
  expect is_crowded([written, Arrow { ..written, amount_at: none }])
}

test "on any slate, each debt has its arrow, and no amount touches a face or another" (seed: Int) {
  var rng = random.new(seed), slate = Slate()
  seats = seating(Slate(), Stall.all[..3 + rng.below(4)])
  for _ in 0..rng.below(40) {
    pair = rng.sample(seats, 2)
    slate.chalk_up(pair[0].party, pair[1].party, 1)
  }

  arrows = arrows_of(slate, seats)
  expect arrows.map(arrow => arrow.debt) == slate.debts()
  spots = arrows.filter_map(arrow => arrow.amount_at.map(along => arrow.line.point_at(along)))
  for i, spot in spots {
    expect seats.all(seat => distance(seat.at, spot) >= 28.0)
    expect spots[..i].all(other => distance(other, spot) >= 22.0)
  }
}
