// The day that's being played.
import ./rules/market { Market }
import ./rules/planner { plan_day }
import ./rules/week { Day }

pub var day = Day.monday
pub var market = Market(plan_day(Day.monday.recipe(), Day.monday.seed else 0))
