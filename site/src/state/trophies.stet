// The most rosettes that have been won on each single day and in a whole week, which the browser
// keeps.
import json { Json }
import storage
import ../rules/day { Day }
import ../rules/rosettes { scores_so_far }
import ../rules/stint { Stint }

data Trophies { by_day: Map<Text, Int> = Map(), best_week: Int = 0 }
Trophies is Json

live best = storage.slot("rosettes", Trophies {})

pub fn best_on(day: Day) -> Int { @best.value.by_day.get(day.name) else 0 }

pub live best_week = @best.value.best_week

pub fn record(finished: Stint) {
  won = scores_so_far(finished).sum(score => score.rosettes)
  if finished.is_week {
    @best.change(it => it.best_week = max(won, it.best_week))
  } else {
    day = finished.day()
    @best.change(it => it.by_day[day.name] = max(won, it.by_day.get(day.name) else 0))
  }
}
