// Finding the circles of debt on a slate.
import ./people { Party }
import ./slate { Circle, Debt, Slate, next_in }

// Every circle once, beginning with the one that would wipe the most off the slate.
pub fn find_circles(slate: Slate) -> List<Circle> {
  // Each one really comes round, so canceling it wipes something off.
  claim every circle in result { is_round(circle, slate) }

  var circles = List<Circle>(), debts = slate.debts()
  while debts.first()?.debtor is some(start) {
    invariant every debt in debts { slate.owed(debt.debtor, debt.creditor) > 0 }
    invariant every circle in circles { is_round(circle, slate) }

    circles.append(circles_along([start], debts))

    // All the circles through this party have been found, so later searches leave them out.
    debts.retain(debt => debt.debtor != start)
  }

  circles.sorted_by(circle => -slate.smallest_around(circle) * circle.size)
}

// Everyone in the circle owes the next something.
pub spec fn is_round(circle: [Party], slate: Slate) -> Bool {
  every i, debtor in circle { slate.owed(debtor, next_in(circle, i)) > 0 }
}

spec fn owes(debts: [Debt], debtor: Party, creditor: Party) -> Bool {
  any debt in debts { debt.debtor == debtor and debt.creditor == creditor }
}

fn circles_along(path: [Party], debts: [Debt]) -> List<Circle> {
  proved require every i in 1..path.size { owes(debts, path[i - 1], path[i]) }
  claim every circle in result {
    every i, debtor in circle { owes(debts, debtor, next_in(circle, i)) }
  }

  var circles = List<Circle>()
  for debt in debts {
    if debt.debtor != path.last() { continue }
    if debt.creditor == path[0] {
      circles.push(Circle.of(path.list()) else panic("a path never visits anyone twice"))
    } else if not path.has(debt.creditor) {
      circles.append(circles_along(path + [debt.creditor], debts))
    }
  }

  circles
}
