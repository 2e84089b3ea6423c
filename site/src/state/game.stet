// The single day or the week that this tab is playing. Every change to it is saved.
import ../rules/move { Move }
import ../rules/playthrough { Playthrough }
import ../rules/session { Session }
import ./saves
import ./sound
import ./trophies

var current = Playthrough(saves.resumed)

pub live session = @current.session
pub live stint = @current.stint
pub live day = @stint.day()
pub live market = @stint.today
pub live waiting = @market.waiting()

// This goes up even if the new day looks just like the one that it replaces.
pub var start_count = 0

// This asks nothing, so a button calls starting.pick.
pub fn replace_with(take fresh: Session) {
  @current = Playthrough(fresh)
  @start_count += 1
  saves.save(@session)
}

pub fn go_on() {
  if @current.go_on() { saves.save(@session) }
}

// Returns false unless it's a closing.
pub fn try_day_again() -> Bool {
  if not @current.try_day_again() { return false }
  saves.save(@session)
  true
}

// Every move comes through here. Returns false if it can't be made.
pub fn play(move: Move) -> Bool {
  before = copy @market
  if not @current.play(move) { return false }
  saves.save(@session)
  if @stint.is_over() { trophies.record(@stint) }
  sound.announce(move, before, @market)
  true
}

pub fn cancel_circle() { _ = play(:cancel_circle) }
