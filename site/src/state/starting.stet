// Starting a day or a week, and asking first if that would replace a half-played one.
import ../rules/day { Day }
import ../rules/playthrough { Playthrough }
import ../rules/session { Session }
import ./game
import ./hints
import ./note
import ./offer
import ./saves
import ./walking

pub type Choice = day(Day) | week

// A half-played day or week, which is either this tab's own or the one that a new tab would open.
pub data Unfinished { session: Session, time: Int, is_own: Bool }

// What's been picked, and the games that it would replace.
pub data Asking { picked: Choice, games: List<Unfinished> }

// This is there until the player has said yes or no.
pub var asking: Asking? = none

pub fn pick(picked: Choice) {
  walking.stand_still()
  start_or_ask(picked, [])
}

// A yes is only for the games that were named, so this asks again if another tab has saved a
// different one since.
pub fn answer_yes() {
  if @asking.take() is some(asked) { start_or_ask(asked.picked, asked.games) }
}

pub fn answer_no() { @asking = none }

fn start_or_ask(picked: Choice, given_up: [Unfinished]) {
  games = at_stake(game.session, saves.read_latest() else game.session)
  if games.all(lost => given_up.has(lost)) {
    start(picked)
  } else {
    @asking = Asking { picked, games }
  }
}

// Starting a day replaces both of the saves. If the latest has gone on from this tab's, they're one
// game.
fn at_stake(own: Session, latest: Session) -> List<Unfinished> {
  other = if latest == own { none } else { unfinished(latest, false) }
  if other is some(ahead) and latest.continues(own) { return [ahead] }
  [unfinished(own, true), other].filter_map(lost => lost)
}

fn unfinished(saved: Session, is_own: Bool) -> Unfinished? {
  played = Playthrough(saved)
  if not played.is_half_played() { return none }
  Unfinished { session: saved, time: played.stint.today.time, is_own }
}

fn start(picked: Choice) {
  offer.clear()
  hints.reset()
  note.reset()
  game.replace_with(new_session(picked))
}

fn new_session(picked: Choice) -> Session {
  :day(single) = picked else return Session.new_week()
  Session { day: single, seed: single.seed else Random.below(1_000_000_000) }
}

// A week's own two buttons stay in that week, so they ask nothing and leave the hints alone.
pub fn go_on() {
  walking.stand_still()
  game.go_on()
}

pub fn try_day_again() {
  walking.stand_still()
  if game.try_day_again() { note.reset() }
}
