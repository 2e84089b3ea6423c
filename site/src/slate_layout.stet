// Where the faces, the arrows and their amounts go in the slate's drawing, measured from its
// middle.
import math { tau }
import ./rules/people { Party, Stall }
import ./rules/slate { Debt, Slate }

pub const face_radius = 17.0

// An amount takes up this much room on each side of its middle, with its ring if it's overdue.
const amount_radius = 11.0

// An arrow's head begins this far from the middle of the creditor's face.
pub const head_start = 23.0

// With more arrows than this, it's hard to see which way each one points.
const most_arrows = 9

// An amount's best spot is this share of the way along its arrow, and then this much farther. The
// share keeps it away from the middle of the board, where arrows cross, and the lead moves it off
// the debtor's face where an arrow is short. Both were picked by eye.
const best_share = 0.3
const best_lead = 9.0

pub data Point { x: F64, y: F64 }

pub fn distance(a: Point, b: Point) -> F64 { (a.x - b.x).hypot(a.y - b.y) }

pub data Line { from: Point, to: Point }

pub fn Line.length(self) -> F64 { distance(@from, @to) }

// Which way it points, to the nearest degree clockwise from the x axis.
pub fn Line.degrees(self) -> F64 {
  ((@to.y - @from.y).atan2(@to.x - @from.x) * 360.0 / tau).round()
}

fn Line.point_at(self, along: F64) -> Point {
  share = along / @length()
  Point { x: @from.x + (@to.x - @from.x) * share, y: @from.y + (@to.y - @from.y) * share }
}

// The line is taken to run on past its ends, where it's outside the ring of faces.
fn Line.distance_to(self, point: Point) -> F64 {
  ((@to.x - @from.x) * (point.y - @from.y) - (@to.y - @from.y) * (point.x - @from.x)).abs()
    / @length()
}

// How far along the line an amount could go, beginning with the best spot.
fn Line.spots(self) -> List<F64> {
  var spots = List<F64>(), along = face_radius + amount_radius
  while along + amount_radius <= @length() - head_start {
    spots.push(along)
    along += 1.0
  }

  spots.sorted_by(spot => (spot - best_lead - @length() * best_share).abs())
}

pub data Seat { party: Party, at: Point }

// The faces make a ring, clockwise from the runner's at the bottom. The sellers sit in the order of
// their morning's debts, so that those arrows run round the rim.
pub fn seating(morning: Slate, stalls: [Stall]) -> List<Seat> {
  var seated: List<Party> = [:runner]
  in_debt = morning.debts().flat_map(debt => [debt.debtor, debt.creditor])
  for party in in_debt + stalls.map(stall => Party.seller(stall)) {
    if not seated.has(party) { seated.push(party) }
  }

  List.filled_by(seated.size, i => {
    angle = tau * F64(i) / F64(seated.size)
    Seat { party: seated[i], at: Point { x: -108.0 * angle.sin(), y: 72.0 * angle.cos() } }
  })
}

fn place_of(party: Party, seats: [Seat]) -> Point {
  seats.first_where(seat => seat.party == party)?.at
    else panic("only the runner and today's sellers have debts")
}

// The line runs from the debtor's face to the creditor's. `amount_at` is how far along it the
// amount is written, or none if there's no room.
pub data Arrow { debt: Debt, line: Line, amount_at: F64? = none }

// An arrow for each debt, in the slate's order. An amount is written only where it's clear of the
// faces, the other arrows and the other amounts. The shortest arrows, with least choice, pick
// first.
pub fn arrows_of(slate: Slate, seats: [Seat]) -> List<Arrow> {
  debts = slate.debts()
  lines = debts.map(debt => Line {
    from: place_of(debt.debtor, seats),
    to: place_of(debt.creditor, seats),
  })

  var arrows = List.filled_by(debts.size, i => Arrow { debt: debts[i], line: lines[i] })
  var taken = List<Point>()
  for i in List.filled_by(lines.size, i => i).sorted_by(i => lines[i].length()) {
    line = lines[i]
    free = line.spots().first_where(along => {
      spot = line.point_at(along)
      seats.all(seat => distance(seat.at, spot) >= face_radius + amount_radius)
        and lines.all(other => other == line or other.distance_to(spot) >= amount_radius)
        and taken.all(
          other => max((other.x - spot.x).abs(), (other.y - spot.y).abs()) >= 2.0 * amount_radius
        )
    }) else continue

    arrows[i].amount_at = free
    taken.push(line.point_at(free))
  }

  arrows
}

// Whether the drawing alone would leave a debt hard to read.
pub fn is_crowded(arrows: [Arrow]) -> Bool {
  has_too_many = arrows.size > most_arrows
  lacks_an_amount = arrows.any(arrow => arrow.amount_at is none)
  has_too_many or lacks_an_amount
}
