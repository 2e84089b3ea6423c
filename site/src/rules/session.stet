// A day or a week in progress, kept as the moves so far. Replaying those goes through the rules
// again, so even a save that's been edited by hand can't make money.
import json { Json }
import ./day { Day }
import ./move { Move }
import ./planner { plan_day }
import ./stint { Stint, days_in_week }

// In a week, `earlier_days` has the moves of each day before this one. On a single day it's none.
pub data Session {
  day: Day,
  seed: Int,
  moves: List<Move> = [],
  earlier_days: List<List<Move>>? = none,
} where earlier_days is not some(days) or days.size == Int(day) < days_in_week

pub Session is Json

pub fn Session.new_week() -> Session { Session.in_week([]) }

// The morning that follows these days.
fn Session.in_week(take earlier_days: List<List<Move>>) -> Session {
  day = Day.all[earlier_days.size]
  Session { day, seed: day.usual_seed(), earlier_days }
}

pub fn Session.is_week(self) -> Bool { @earlier_days is not none }

// The moves of each day so far, ending with today's.
fn Session.days(self) -> List<List<Move>> { (copy @earlier_days else []) + [copy @moves] }

pub fn Session.has_moves(self) -> Bool { @days().any(moves => not moves.is_empty()) }

pub fn Session.next_morning(self) -> Session { Session.in_week(@days()) }

pub fn Session.replay(self) -> Stint {
  var stint = if @is_week() {
    Stint.week()
  } else {
    Stint.single(@day, plan_day(@day.recipe(), @seed))
  }

  for moves in @earlier_days else [] {
    for move in moves { _ = stint.play(move) }

    // Only a save that's been edited stops short of a closing, and then the runner just waits.
    while stint.play(:step(stint.today.runner_at)) {}
    _ = stint.go_on()
  }

  for move in @moves { _ = stint.play(move) }
  stint
}

pub fn Session.continues(self, earlier: Session) -> Bool {
  if not @is_week() or not earlier.is_week() {
    return @is_week() == earlier.is_week()
      and @day == earlier.day
      and @seed == earlier.seed
      and @moves.starts_with(earlier.moves)
  }

  (days, before) = (@days(), earlier.days())
  last = before.size - 1
  days.size > last and days[..last] == before[..last] and days[last].starts_with(earlier.moves)
}
