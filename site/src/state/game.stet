// The day or the week that's being played, and everything that the player can do to it.
import storage
import ../rules/books { Swap }
import ../rules/money { Kind }
import ../rules/people { Stall }
import ../rules/playthrough { Playthrough }
import ../rules/session { Move, Session }
import ../rules/week { Day }
import ./saves
import ./sound
import ./trophies

// The runner's transition in street.css takes as long as a step does.
const step_duration = 400ms
const idle_step_duration = 300ms

const slowest_double_click = 500ms

// From here on, waiting goes a step at a time while there are debts, so closing is no surprise.
const last_call = 48

// How this tab's Hints switch was left, or none if it hasn't been pressed since the day or
// the week was started.
live hints_switch = storage.slot<Bool?>("tab-hints", none, area: :session)

// The day of this week whose morning note has been put away in this tab.
live note_put_away = storage.slot<Day?>("tab-note", none, area: :session)

var current = Playthrough(saves.resumed)
live session = @current.session
pub live stint = @current.stint
pub live market = @stint.today

// This goes up even if the new day looks just like the one that it replaces.
pub var start_count = 0

// The swap that's been laid out on the counter, and not yet made.
pub var offer = Swap {}

pub type Choice = day(Day) | week

// A half-played day or week, which is either this tab's own or the one that a new tab would open.
pub data Unfinished { session: Session, time: Int, is_own: Bool }

// What's been picked and what it would replace, until the player has said yes or no.
pub var in_question: (Choice, List<Unfinished>)? = none

pub live day = @session.day
pub live shows_hints = @hints_switch.value else (@stint.is_week or @day == :monday)

pub live shows_note =
  @market.books.day > 0 and not @market.is_closed() and @note_put_away.value != @day

pub live waiting = @market.waiting()

pub live is_quiet = @waiting.is_empty()
  and not @market.is_closed()
  and (@market.time < last_call or @market.books.now.slate.is_clean())

fn new_session(chosen: Choice) -> Session {
  :day(single) = chosen else return Session.new_week()
  Session { day: single, seed: single.seed else Random.below(1_000_000_000) }
}

fn unfinished(saved: Session, is_own: Bool) -> Unfinished? {
  played = Playthrough(saved)
  if not played.is_half_played() { return none }
  Unfinished { session: saved, time: played.stint.today.time, is_own }
}

// Starting a day replaces both of the saves. If the latest has gone on from this tab's, they're one
// game.
fn at_stake() -> List<Unfinished> {
  latest = saves.read_latest() else @session
  own = unfinished(@session, true)
  other = if latest == @session { none } else { unfinished(latest, false) }
  if other is some(ahead) and latest.continues(@session) { return [ahead] }
  [own, other].filter_map(game => game)
}

// This is the only way to start a new day or week, so no button can replace a half-played one
// unasked.
fn start_or_ask(chosen: Choice, given_up: [Unfinished]) {
  games = at_stake()
  if games.all(game => given_up.has(game)) { start(chosen) } else { @in_question = (chosen, games) }
}

pub fn pick(chosen: Choice) {
  stand_still()
  start_or_ask(chosen, [])
}

pub fn keep_playing() { @in_question = none }

// The yes is only for what was named, and another tab may have played on since.
pub fn throw_away() {
  if @in_question.take() is some((chosen, named)) { start_or_ask(chosen, named) }
}

fn start(chosen: Choice) {
  clear_counter()
  @current = Playthrough(new_session(chosen))
  @start_count += 1
  @hints_switch.set(none)
  @note_put_away.set(none)
  saves.save(@session)
}

// Passes the night, if it's a closing in a week that has days to come.
pub fn go_on() {
  stand_still()
  if @current.go_on() { saves.save(@session) }
}

// Goes back from a week's closing to that day's morning.
pub fn try_day_again() {
  stand_still()
  if not @current.try_day_again() { return }
  @note_put_away.set(none)
  saves.save(@session)
}

// Every move comes through here.
fn play(move: Move) {
  before = copy @market
  if not @current.play(move) { return }
  if move is :step(_) | :swap(_) { clear_counter() }
  saves.save(@session)
  if @stint.is_over() { trophies.record(@stint, @day) }
  sound.announce(move, before, @market)
}

pub action walk_to(goal: Stall) {
  restart if running

  wait_for_call.stop()
  while @market.runner_at != goal and not @market.is_closed() {
    play(:step(goal))
    await sleep(step_duration)
  }
}

// Lets time pass until there's something to do, which is just one step if there is already.
pub action wait_for_call() {
  skip if running

  walk_to.stop()
  play(:step(@market.runner_at))
  while @is_quiet {
    await sleep(idle_step_duration)
    play(:step(@market.runner_at))
  }
}

pub fn toggle_waiting() {
  if wait_for_call.running { wait_for_call.stop() } else { wait_for_call() }
}

pub fn stand_still() {
  walk_to.stop()
  wait_for_call.stop()
}

pub fn propose(swap: Swap) {
  stand_still()
  if @market.books.has_pieces_for(@market.runner_at, swap) { @offer = swap }
}

pub type Side = given | taken

// Lays pieces on one side of the counter, or takes them back if the count is negative.
pub fn lay_out(side: Side, kind: Kind, count: Int) {
  var swap = copy @offer
  edit tray = if side == :given { swap.given } else { swap.taken }
  tray = tray.with_count(kind, max(tray.count(kind) + count, 0))
  propose(swap)
}

pub fn clear_counter() { @offer = Swap {} }

pub fn make_swap() { play(:swap(@offer)) }

// Other controls move under the pointer as a payment's button goes, so this runs until a double
// click is over.
pub action pay_with_iou(signer: Stall) {
  skip if running

  stand_still()
  play(:pay_with_iou(signer))
  await sleep(slowest_double_click)
}

pub fn cancel_circle() { play(:cancel_circle) }

pub fn toggle_hints() { @hints_switch.set(not @shows_hints) }

pub fn put_note_away() { @note_put_away.set(@day) }
