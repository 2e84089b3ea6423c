// The day that's being played, and everything that the player can do to it.
import ./rules/books { Swap }
import ./rules/circles { find_circles }
import ./rules/market { Market }
import ./rules/money { Kind }
import ./rules/people { Stall }
import ./rules/planner { plan_day }
import ./rules/rosettes { Rosette }
import ./rules/slate { Circle }
import ./rules/week { Day }
import ./trophies

// The runner's transition in street.css takes as long as a step does.
const step_duration = 400ms
const idle_step_duration = 300ms

// From here on, waiting goes a step at a time while there are debts, so that closing is no
// surprise.
pub const last_call = 48

pub var day = Day.monday
pub var market = open_market(Day.monday, Day.monday.seed else 0)

// The swap that's been laid out on the counter, and not yet made.
pub var offer = Swap {}

pub var shows_hints = true

pub live waiting = @market.waiting()

// The first step is taken at once, so that the day opens with its first customer.
fn open_market(chosen: Day, seed: Int) -> Market {
  var opened = Market(plan_day(chosen.recipe(), seed))
  opened.step(opened.runner_at)
  opened
}

pub fn start(chosen: Day) {
  stand_still()
  clear_counter()
  @day = chosen
  @shows_hints = chosen == :monday
  @market = open_market(chosen, chosen.seed else Random.below(1_000_000_000))
}

fn step(goal: Stall) {
  clear_counter()
  @market.step(goal)

  // Nobody should miss a clean slate for want of one last click.
  while @market.is_closed() and find_circles(@market.books.now.slate).first() is some(circle) {
    cancel(circle)
  }

  if @market.is_closed() {
    trophies.record(@day, Rosette.all.count(rosette => rosette.is_won(@market)))
  }
}

pub fn stand_still() {
  walk_to.stop()
  wait_for_call.stop()
}

pub action walk_to(goal: Stall) {
  restart if running

  wait_for_call.stop()
  while @market.runner_at != goal and not @market.is_closed() {
    step(goal)
    await sleep(step_duration)
  }
}

// Lets time pass until there's something to do, which is just one step if there is already.
pub action wait_for_call() {
  skip if running

  walk_to.stop()
  step(@market.runner_at)
  while @is_quiet {
    await sleep(idle_step_duration)
    step(@market.runner_at)
  }
}

pub live is_quiet = @waiting.is_empty()
  and not @market.is_closed()
  and (@market.time < last_call or @market.books.now.slate.is_clean())

pub type Side = given | taken

pub fn propose(swap: Swap) {
  stand_still()
  if @market.books.has_pieces_for(@market.runner_at, swap) { @offer = swap }
}

// Lays pieces on one side of the counter, or takes them back if the count is negative.
pub fn lay_out(side: Side, kind: Kind, count: Int) {
  var swap = copy @offer
  edit tray = if side == :given { swap.given } else { swap.taken }
  tray = tray.with_count(kind, max(tray.count(kind) + count, 0))
  propose(swap)
}

pub fn clear_counter() { @offer = Swap {} }

pub fn make_swap() {
  // The counter is already saying why a swap would be refused.
  @market.swap(@offer) catch _ { return }
  clear_counter()
}

pub fn cancel(circle: Circle) { @market.cancel(circle) }

pub fn toggle_hints() { @shows_hints = not @shows_hints }
