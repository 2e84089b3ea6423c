// The most rosettes that have been won on each day, which the browser keeps.
import json { Json }
import storage
import ./rules/week { Day }

data Trophies { by_day: Map<Text, Int> = Map() }
Trophies is Json

live best = storage.slot("rosettes", Trophies {})

pub fn best_on(day: Day) -> Int { @best.value.by_day.get(day.name) else 0 }

pub fn record(day: Day, won: Int) {
  @best.change(it => it.by_day[day.name] = max(won, it.by_day.get(day.name) else 0))
}
