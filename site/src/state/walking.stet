// Walking and waiting, which take one step after another until they're done or stopped.
import ../rules/people { Stall }
import ./game
import ./offer

// The runner's transition in street.css takes as long as a step does.
const step_duration = 400ms
const idle_step_duration = 300ms

// From here on, waiting goes a step at a time while there are debts, so closing is no surprise.
const last_call = 48

pub live is_quiet = game.waiting.is_empty()
  and not game.market.is_closed()
  and (game.market.time < last_call or game.market.books.now.slate.is_clean())

fn step_toward(goal: Stall) {
  if game.play(:step(goal)) { offer.clear() }
}

pub action walk_to(goal: Stall) {
  restart if running

  wait_for_call.stop()
  while game.market.runner_at != goal and not game.market.is_closed() {
    step_toward(goal)
    await sleep(step_duration)
  }
}

// Lets time pass until there's something to do, which is just one step if there is already.
pub action wait_for_call() {
  skip if running

  walk_to.stop()
  step_toward(game.market.runner_at)
  while @is_quiet {
    await sleep(idle_step_duration)
    step_toward(game.market.runner_at)
  }
}

pub fn toggle_waiting() {
  if wait_for_call.running { wait_for_call.stop() } else { wait_for_call() }
}

pub fn stand_still() {
  walk_to.stop()
  wait_for_call.stop()
}
