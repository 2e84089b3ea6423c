// The slate, drawn as a ring of faces with an arrow from each debtor to their creditor.
import math { tau }
import ../art/figures { Head }
import ../rules/circles { find_circles }
import ../rules/people { Party }
import ../rules/slate { Circle, Debt, next_in }
import ../state/game
import ../words { capitalized, debt_in_words, overdue_in_words }

data Point { x: F64, y: F64 }

live slate = game.market.books.now.slate
live circle: Circle? = find_circles(@slate).first()
live parties = seating()
live amounts = place_amounts()

// With more arrows than this, it's hard to see which way each one points.
const most_arrows = 9

live is_crowded = @slate.debts().size > min(@amounts.size, most_arrows)

// The sellers sit in the order of their morning's debts, so that those arrows run round the rim.
fn seating() -> List<Party> {
  var seated: List<Party> = [:runner]
  in_debt = game.market.books.dawn.slate.debts().flat_map(debt => [debt.debtor, debt.creditor])
  for party in in_debt + game.market.stalls.map(stall => Party.seller(stall)) {
    if not seated.has(party) { seated.push(party) }
  }

  seated
}

fn place_of(party: Party) -> Point {
  position = @parties.find(party) else panic("only the runner and today's sellers have debts")
  angle = tau * F64(position) / F64(@parties.size)
  Point { x: -108.0 * angle.sin(), y: 72.0 * angle.cos() }
}

fn label_of(party: Party) -> Text {
  if party is :seller(stall) { capitalized(stall.name) } else { "You" }
}

fn is_in_circle(debt: Debt) -> Bool {
  members = @circle else return false
  members.find(debt.debtor) is some(i) and next_in(members, i) == debt.creditor
}

fn distance(a: Point, b: Point) -> F64 { (a.x - b.x).hypot(a.y - b.y) }

const face_radius = 17.0

// An amount takes up this much room on each side of its middle, with its ring if it's overdue.
const amount_radius = 11.0

// An arrow's head begins this far from the middle of the creditor's face.
const head_start = 23.0

data Line { from: Point, to: Point }

fn line_of(debt: Debt) -> Line {
  Line { from: place_of(debt.debtor), to: place_of(debt.creditor) }
}

fn Line.length(self) -> F64 { distance(@from, @to) }

fn Line.point_at(self, along: F64) -> Point {
  share = along / @length()
  Point { x: @from.x + (@to.x - @from.x) * share, y: @from.y + (@to.y - @from.y) * share }
}

// The line is taken to run on past its ends, where it's outside the ring of faces.
fn Line.distance_to(self, point: Point) -> F64 {
  ((@to.x - @from.x) * (point.y - @from.y) - (@to.y - @from.y) * (point.x - @from.x)).abs()
    / @length()
}

// How far along the line an amount could go, beginning off center, where fewer arrows cross.
fn Line.spots(self) -> List<F64> {
  var spots = List<F64>(), along = face_radius + amount_radius
  while along + amount_radius <= @length() - head_start {
    spots.push(along)
    along += 1.0
  }

  spots.sorted_by(spot => (spot - 9.0 - @length() * 0.3).abs())
}

// How far along its arrow each amount is written. One that has no spot clear of the faces, the
// other arrows and the other amounts is left out. The shortest arrows, with least choice, pick
// first.
fn place_amounts() -> Map<Debt, F64> {
  faces = @parties.map(place_of)
  arrows = @slate.debts().map(line_of)
  var placed = Map<Debt, F64>(), taken = List<Point>()
  for debt in @slate.debts().sorted_by(debt => line_of(debt).length()) {
    arrow = line_of(debt)
    free = arrow.spots().first_where(along => {
      spot = arrow.point_at(along)
      faces.all(face => distance(face, spot) >= face_radius + amount_radius)
        and arrows.all(other => other == arrow or other.distance_to(spot) >= amount_radius)
        and taken.all(
          other => max((other.x - spot.x).abs(), (other.y - spot.y).abs()) >= 2.0 * amount_radius
        )
    })

    placed[debt] = free else continue
    taken.push(arrow.point_at(placed[debt]))
  }

  placed
}

pub view Chalkboard() {
  live in_order = @slate.debts()
    .sorted_by(debt => (debt.debtor != :runner, debt.creditor != :runner, debt_in_words(debt)))

  <section class="panel chalkboard" aria-label="The slate" tabindex="-1">
    <h2>"The slate"</h2>
    <svg viewBox="-150 -104 300 208" role="group" aria-label="Who owes whom">
      for debt in @slate.debts() key "{label_of(debt.debtor)} {label_of(debt.creditor)}" {
        <Arrow debt={debt} along={@amounts.get(debt)}/>
      }
      for party in @parties key label_of(party) {
        place = place_of(party)
        <g
          class="member"
          transform="translate({place.x.to_fixed(0)} {place.y.to_fixed(0)})"
          aria-hidden="true"
        >
          <circle r={face_radius}/>
          <g transform="translate(0 2) scale(0.75)"><Head party={party}/></g>
          <text x={place.x / 10.0} y={if place.y > -1.0 { 29 } else { -22 }}>
            {label_of(party)}
          </text>
        </g>
      }
    </svg>
    for debt in game.market.overdue_debts() key label_of(debt.creditor) {
      <p class="overdue-line" aria-hidden="true">{overdue_in_words(debt)}</p>
    }
    if @circle is some(circle) {
      <button class="cancel" on.click={game.cancel_circle()}>
        "Cancel {@slate.smallest_around(circle)} around the circle"
      </button>
    } else if @slate.is_clean() {
      <p>"Nobody owes anybody anything."</p>
    } else {
      <p>"Arrows point to who's owed. Close a circle of them, and it cancels."</p>
    }
    if @is_crowded {
      <ul class="debts-in-words" aria-hidden="true">
        for debt in @in_order key (debt.debtor, debt.creditor) {
          <li class.circling={is_in_circle(debt)}>{debt_in_words(debt)}</li>
        }
      </ul>
    }
  </section>
}

// It's drawn along the x axis and then turned to face the creditor.
view Arrow(debt: Debt, along: F64?) {
  (from, to) = (place_of(debt.debtor), place_of(debt.creditor))
  length = distance(from, to)
  degrees = ((to.y - from.y).atan2(to.x - from.x) * 360.0 / tau).round()
  is_overdue = game.market.is_overdue(debt)

  <g
    class="debt"
    class.overdue={is_overdue}
    class.circling={is_in_circle(debt)}
    role="img"
    aria-label={if is_overdue { overdue_in_words(debt) } else { debt_in_words(debt) }}
    transform="translate({from.x.to_fixed(0)} {from.y.to_fixed(0)}) rotate({degrees})"
  >
    <path class="shaft" d="M19 0H{length - 20.0}"/>
    if along is some(spot) {
      <g transform="translate({spot} 0) rotate({-degrees})">
        <circle r="9"/>
        <text y="5">"{debt.amount}"</text>
      </g>
    }
    <path d="M{length - head_start} -4.5l5 4.5l-5 4.5"/>
  </g>
}
