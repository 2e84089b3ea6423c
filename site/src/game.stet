// The day that's being played, and everything that the player can do to it.
import ./rules/market { Market }
import ./rules/people { Stall }
import ./rules/planner { plan_day }
import ./rules/week { Day }

// The runner's transition in street.css takes as long as a step does.
const step_duration = 400ms
const idle_step_duration = 300ms

// From here on, waiting goes a step at a time while there are debts, so that closing is no
// surprise.
pub const last_call = 48

pub var day = Day.monday
pub var market = open_market(Day.monday, Day.monday.seed else 0)

pub live waiting = @market.waiting()

// The first step is taken at once, so that the day opens with its first customer.
fn open_market(chosen: Day, seed: Int) -> Market {
  var opened = Market(plan_day(chosen.recipe(), seed))
  opened.step(opened.runner_at)
  opened
}

fn step(goal: Stall) { @market.step(goal) }

pub action walk_to(goal: Stall) {
  restart if running

  wait_for_call.stop()
  while @market.runner_at != goal and not @market.is_closed() {
    step(goal)
    await sleep(step_duration)
  }
}

// Lets time pass until there's something to do, which is just one step if there is already.
pub action wait_for_call() {
  skip if running

  walk_to.stop()
  step(@market.runner_at)
  while @is_quiet {
    await sleep(idle_step_duration)
    step(@market.runner_at)
  }
}

pub live is_quiet = @waiting.is_empty()
  and not @market.is_closed()
  and (@market.time < last_call or @market.books.now.slate.is_clean())
