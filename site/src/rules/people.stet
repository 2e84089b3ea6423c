// Everyone who can hold money.
import json { Json }

// The stalls stand along one street, in this order.
pub type Stall = fish | baker | florist | cheese | tea | potter
pub Stall is Json

// A shopper is known by a number.
pub type Party = runner | seller(Stall) | shopper(Int) | bank

// Where money can change hands.
pub type Place = stall(Stall) | bank

// The bank stands at the end of the street, past the last stall.
pub const places: List<Place> = Stall.all.map(stall => Place.stall(stall)) + [Place.bank]

pub fn Place.position(self) -> Int {
  if self is :stall(stall) { Int(stall) } else { Stall.all.size }
}

// Who is behind the counter.
pub fn Place.keeper(self) -> Party {
  if self is :stall(stall) { :seller(stall) } else { :bank }
}

// How many steps it takes to walk to the other stall.
pub fn Stall.distance_to(self, other: Stall) -> Int { (Int(self) - Int(other)).abs() }

pub fn Stall.next_toward(self, goal: Stall) -> Stall {
  claim @distance_to(result) <= 1 and result.distance_to(goal) == max(@distance_to(goal) - 1, 0)

  Stall.all[Int(self) + (Int(goal) - Int(self)).clamp(-1, 1)]
}

expect places.map(place => place.position()) == [0, 1, 2, 3, 4, 5, 6]
expect Stall.tea.distance_to(:baker) == 3
expect Stall.tea.next_toward(:baker) == :cheese
expect Stall.potter.next_toward(:potter) == :potter
