// The most rosettes that have been won on each day, which the browser keeps.
import storage
import ./rules/week { Day }

live best = storage.slot("rosettes", Map<Text, Int>())

pub fn best_on(day: Day) -> Int { @best.value.get(day.name) else 0 }

pub fn record(day: Day, won: Int) {
  @best.change(days => days[day.name] = max(won, days.get(day.name) else 0))
}
