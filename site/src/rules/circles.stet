// Finding the circles of debt on a slate.
import ./people { Party }
import ./slate { Circle, Debt, Slate, next_in }

// Every circle once, beginning with the one that would wipe the most off the slate.
pub fn find_circles(slate: Slate) -> List<Circle> {
  // Each one really comes round, so canceling it wipes something off.
  claim every circle in result { is_round(circle, slate) }
  claim result.is_empty() == not has_circle(slate)

  var circles = List<Circle>(), debts = slate.debts()
  while debts.first()?.debtor is some(start) {
    invariant every debt in debts { slate.owed(debt.debtor, debt.creditor) > 0 }
    invariant every circle in circles { is_round(circle, slate) }

    // Until a circle is found, no debt that's been left out is part of one.
    invariant not circles.is_empty() or every circle: Circle {
      if is_round(circle, slate) { comes_round(circle, debts) }
    }

    circles.append(circles_along([start], debts))

    // All the circles through this party have been found, so later searches leave them out.
    prove not circles.is_empty() or every circle: Circle {
      every i, party in circle {
        if is_round(circle, slate) { not follows([start], circle, i) and party != start }
      }
    }

    debts.retain(debt => debt.debtor != start)
  }

  circles.sorted_by(circle => -slate.smallest_around(circle) * circle.size)
}

// Everyone in the circle owes the next something.
pub spec fn is_round(circle: [Party], slate: Slate) -> Bool {
  every i, debtor in circle { slate.owed(debtor, next_in(circle, i)) > 0 }
}

pub spec fn has_circle(slate: Slate) -> Bool {
  any circle: Circle { is_round(circle, slate) }
}

spec fn comes_round(circle: [Party], debts: [Debt]) -> Bool {
  every i, debtor in circle { owes(debts, debtor, next_in(circle, i)) }
}

// The path goes part of the way round the circle, from its member at `first`.
spec fn follows(path: [Party], circle: [Party], first: Int) -> Bool {
  0 <= first < circle.size
    and 1 <= path.size <= circle.size
    and every i, party in path { party == seat(circle, first + i) }
}

// Counting goes on past the last member, for up to one more lap.
spec fn seat(circle: [Party], position: Int) -> Party? {
  circle.get(if position < circle.size { position } else { position - circle.size })
}

spec fn owes(debts: [Debt], debtor: Party, creditor: Party) -> Bool {
  any debt in debts { debt.debtor == debtor and debt.creditor == creditor }
}

fn circles_along(path: [Party], debts: [Debt]) -> List<Circle> {
  proved require every i in 1..path.size { owes(debts, path[i - 1], path[i]) }
  decreases debts.count(debt => not path.has(debt.creditor))
  claim every circle in result { comes_round(circle, debts) }
  claim not result.is_empty() or every circle: Circle {
    every first: Int {
      not (comes_round(circle, debts) and follows(path, circle, first))
    }
  }

  var circles = List<Circle>()
  for tried, debt in debts {
    // Until a circle is found, no debt that's been tried leads on round one.
    invariant not circles.is_empty() or every circle: Circle {
      every first: Int {
        if comes_round(circle, debts) and follows(path, circle, first) {
          next = seat(circle, first + path.size)
          every i in 0..tried { debts[i].debtor != path.last() or debts[i].creditor != next }
        }
      }
    }

    if debt.debtor != path.last() { continue }
    if debt.creditor == path[0] {
      circles.push(Circle.of(path.list()) else panic("a path never visits anyone twice"))
    } else if not path.has(debt.creditor) {
      circles.append(circles_along(path + [debt.creditor], debts))
    }
  }

  circles
}
