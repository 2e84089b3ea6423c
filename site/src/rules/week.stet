// The seven market days, each busier than the one before.
import ./money { Kind }
import ./people { Stall }
import ./planner { Recipe }

// Sunday has no seed of its own, and is dealt afresh each time.
pub table Day | title: Str  | seed: Int? | forecast: Str {
  monday      | "Monday"    | 1          | "Three stalls, patient customers and an empty satchel."
  tuesday     | "Tuesday"   | 1          | "The tea stall opens, and everyone has borrowed from someone."
  wednesday   | "Wednesday" | 1          | "The boats are in, and nobody buys fish with coins."
  thursday    | "Thursday"  | 1          | "The potter sets up at the far end. It's a long street now."
  friday      | "Friday"    | 1          | "Payday. The whole town has a crisp new bill."
  saturday    | "Saturday"  | 1          | "The big market, and nobody has time to wait."
  sunday      | "Sunday"    | none       | "A different crowd every time, and no promise that you can help them all."
}

pub fn Day.next(self) -> Day? { Day.all.get(Int(self) + 1) }

pub fn Day.recipe(self) -> Recipe {
  satchel: List<Kind> = [:robin, :finch, :finch]
  match self {
    :monday => Recipe {
      stalls: from_to(:baker, :cheese),
      visits: 9,
      patience: 7,
      debts: 0,
      satchel: [],
    }
    :tuesday => Recipe { stalls: from_to(:baker, :tea), visits: 14, patience: 6, debts: 4, satchel }
    :wednesday => Recipe {
      stalls: from_to(:fish, :tea),
      visits: 19,
      patience: 6,
      debts: 2,
      satchel,
    }
    :thursday => Recipe { stalls: Stall.all, visits: 24, patience: 5, debts: 3, satchel }
    :friday | :sunday => Recipe { stalls: Stall.all, visits: 29, patience: 5, debts: 6, satchel }
    :saturday => Recipe { stalls: Stall.all, visits: 35, patience: 4, debts: 4, satchel }
  }
}

fn from_to(first: Stall, last: Stall) -> List<Stall> {
  Stall.all.filter(stall => Int(first) <= Int(stall) <= Int(last))
}
