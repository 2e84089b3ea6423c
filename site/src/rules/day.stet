// The seven market days, each busier than the one before.
import json { Json }
import ./market { Plan }
import ./money { Kind }
import ./people { Stall }
import ./planner { Recipe, plan_day }

// The seeds were picked so that each day can be played perfectly, which advice.tests checks. Sunday
// has none, and is dealt afresh each time.
pub table Day | title: Str  | seed: Int? | forecast: Str {
  monday      | "Monday"    | 33         | "Three stalls, patient customers and one bill to break."
  tuesday     | "Tuesday"   | 236        | "The tea stall opens, and everyone has borrowed from someone."
  wednesday   | "Wednesday" | 424        | "The boats are in, and nobody buys fish with coins."
  thursday    | "Thursday"  | 141        | "The potter sets up at the far end. It's a long street now."
  friday      | "Friday"    | 427        | "Payday. The whole town has a crisp new bill."
  saturday    | "Saturday"  | 319        | "The big market, and nobody has time to wait."
  sunday      | "Sunday"    | none       | "A different crowd every time, and no promise that you can help them all."
}

pub Day is Json

pub fn Day.next(self) -> Day? { Day.all.get(Int(self) + 1) }

pub fn Day.usual_seed(self) -> Int { @seed else panic("Sunday is never part of a week") }

// How it's dealt when it's played by itself.
pub fn Day.usual_plan(self) -> Plan { plan_day(@recipe(), @usual_seed()) }

pub fn Day.recipe(self) -> Recipe {
  satchel: List<Kind> = [:robin, :finch, :finch]
  match self {
    :monday => Recipe {
      stalls: from_to(:baker, :cheese),
      visits: 11,
      patience: 7,
      debts: 0,
      satchel: [:owl],
    }
    :tuesday => Recipe { stalls: from_to(:baker, :tea), visits: 17, patience: 6, debts: 4, satchel }
    :wednesday => Recipe {
      stalls: from_to(:fish, :tea),
      visits: 22,
      patience: 6,
      debts: 2,
      satchel,
    }
    :thursday => Recipe { stalls: Stall.all, visits: 27, patience: 5, debts: 3, satchel }
    :friday | :sunday => Recipe { stalls: Stall.all, visits: 33, patience: 5, debts: 6, satchel }
    :saturday => Recipe { stalls: Stall.all, visits: 40, patience: 4, debts: 4, satchel }
  }
}

fn from_to(first: Stall, last: Stall) -> List<Stall> {
  Stall.all.filter(stall => Int(first) <= Int(stall) <= Int(last))
}
