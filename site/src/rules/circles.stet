// Finding the circles of debt on a slate.
import ./people { Party }
import ./slate { Circle, Debt, Slate }

// Every circle once, beginning with the one that would wipe the most off the slate.
pub fn find_circles(slate: Slate) -> List<Circle> {
  var circles = List<Circle>(), debts = slate.debts()
  while debts.first()?.debtor is some(start) {
    circles.append(circles_along([start], debts))

    // All the circles through this party have been found, so later searches leave them out.
    debts.retain(debt => debt.debtor != start)
  }

  circles.sorted_by(circle => -slate.smallest_around(circle) * circle.size)
}

fn circles_along(path: [Party], debts: [Debt]) -> List<Circle> {
  var circles = List<Circle>()
  for debt in debts {
    if debt.debtor != path.last() { continue }
    if debt.creditor == path[0] {
      circles.push(Circle.of(path.list()) else panic("a path never visits anyone twice"))
    } else if not path.has(debt.creditor) {
      circles.append(circles_along(path + [debt.creditor], debts))
    }
  }

  circles
}
