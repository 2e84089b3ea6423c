// The slate, drawn as a ring of faces with an arrow from each debtor to their creditor.
import math { tau }
import ../art/figures { Head }
import ../game
import ../rules/circles { find_circles }
import ../rules/people { Party }
import ../rules/slate { Circle, Debt, next_in }
import ../words { capitalized, debt_in_words, overdue_in_words }

data Point { x: F64, y: F64 }

live slate = game.market.books.now.slate
live circle: Circle? = find_circles(@slate).first()
live parties = seating()
live amounts = place_amounts()

// The sellers sit in the order of their morning's debts, so that those arrows run round the rim.
fn seating() -> List<Party> {
  var seated: List<Party> = [:runner]
  in_debt = game.market.books.dawn.slate.debts().flat_map(debt => [debt.debtor, debt.creditor])
  for party in in_debt + game.market.stalls.map(stall => Party.seller(stall)) {
    if not seated.has(party) { seated.push(party) }
  }

  seated
}

fn place_of(party: Party) -> Point {
  position = @parties.find(party) else panic("only the runner and today's sellers have debts")
  angle = tau * F64(position) / F64(@parties.size)
  Point { x: -108.0 * angle.sin(), y: 72.0 * angle.cos() }
}

fn label_of(party: Party) -> Text {
  if party is :seller(stall) { capitalized(stall.name) } else { "You" }
}

fn is_in_circle(debt: Debt) -> Bool {
  members = @circle else return false
  members.find(debt.debtor) is some(i) and next_in(members, i) == debt.creditor
}

fn distance(a: Point, b: Point) -> F64 { (a.x - b.x).hypot(a.y - b.y) }

// Two amounts that are closer than this run into each other.
const amount_width = 19.0

fn length_of(debt: Debt) -> F64 { distance(place_of(debt.debtor), place_of(debt.creditor)) }

fn point_on(debt: Debt, along: F64) -> Point {
  (from, to, share) = (place_of(debt.debtor), place_of(debt.creditor), along / length_of(debt))
  Point { x: from.x + (to.x - from.x) * share, y: from.y + (to.y - from.y) * share }
}

// How far along its arrow each amount is written. That's off center, where fewer arrows cross. On a
// week's crowded slate the spot may be taken, so the shortest arrows, with least choice, pick
// first.
fn place_amounts() -> Map<Debt, F64> {
  var placed = Map<Debt, F64>()
  for debt in @slate.debts().sorted_by(length_of) {
    spots = [0.3, 0.22, 0.38, 0.14, 0.46, 0.54, 0.62].map(share => 9.0 + length_of(debt) * share)
    free = spots.first_where(along => placed.all((other, its_along) => {
      distance(point_on(debt, along), point_on(other, its_along)) >= amount_width
    }))

    placed[debt] = free else spots[0]
  }

  placed
}

pub view Chalkboard() {
  <section class="panel chalkboard" aria-label="The slate" tabindex="-1">
    <h2>"The slate"</h2>
    <svg viewBox="-150 -104 300 208" role="group" aria-label="Who owes whom">
      for debt in @slate.debts() key "{label_of(debt.debtor)} {label_of(debt.creditor)}" {
        <Arrow debt={debt} along={@amounts[debt]}/>
      }
      for party in @parties key label_of(party) {
        place = place_of(party)
        <g
          class="member"
          transform="translate({place.x.to_fixed(0)} {place.y.to_fixed(0)})"
          aria-hidden="true"
        >
          <circle r="17"/>
          <g transform="translate(0 2) scale(0.75)"><Head party={party}/></g>
          <text x={place.x / 10.0} y={if place.y > -1.0 { 29 } else { -22 }}>
            {label_of(party)}
          </text>
        </g>
      }
    </svg>
    for debt in game.market.overdue_debts() key label_of(debt.creditor) {
      <p class="overdue-line" aria-hidden="true">{overdue_in_words(debt)}</p>
    }
    if @circle is some(circle) {
      <button class="cancel" on.click={game.cancel_circle()}>
        "Cancel {@slate.smallest_around(circle)} around the circle"
      </button>
    } else if @slate.is_clean() {
      <p>"Nobody owes anybody anything."</p>
    } else {
      <p>"Arrows point to who's owed. Close a circle of them, and it cancels."</p>
    }
  </section>
}

// It's drawn along the x axis and then turned to face the creditor.
view Arrow(debt: Debt, along: F64) {
  (from, to) = (place_of(debt.debtor), place_of(debt.creditor))
  length = length_of(debt)
  degrees = ((to.y - from.y).atan2(to.x - from.x) * 360.0 / tau).round()
  is_overdue = game.market.is_overdue(debt)

  <g
    class="debt"
    class.overdue={is_overdue}
    class.circling={is_in_circle(debt)}
    role="img"
    aria-label={if is_overdue { overdue_in_words(debt) } else { debt_in_words(debt) }}
    transform="translate({from.x.to_fixed(0)} {from.y.to_fixed(0)}) rotate({degrees})"
  >
    <path class="shaft" d="M19 0H{length - 20.0}"/>
    <g transform="translate({along} 0) rotate({-degrees})">
      <circle r="9"/>
      <text y="5">"{debt.amount}"</text>
    </g>
    <path d="M{length - 23.0} -4.5l5 4.5l-5 4.5"/>
  </g>
}
