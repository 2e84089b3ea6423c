// A single day or a week as it's played, with the moves that are saved and where they've led.
import ./move { Move }
import ./session { Session }
import ./stint { Stint }

// The stint is always what the session replays to. It's kept so that a move needn't replay the
// whole week, and only the functions here can change either.
pub type Playthrough { pub readonly session: Session, pub readonly stint: Stint }

pub fn Playthrough.new(take session: Session) -> Playthrough {
  stint = session.replay()
  Playthrough { session, stint }
}

// Returns false, and changes nothing, if the move can't be made.
pub fn Playthrough.play(edit self, move: Move) -> Bool {
  if not @stint.play(move) { return false }
  @session.moves.push(move)
  true
}

// Passes the night. Returns false, and changes nothing, unless it's a closing in a week that has
// days to come.
pub fn Playthrough.go_on(edit self) -> Bool {
  if not @stint.go_on() { return false }
  @session = @session.next_morning()
  true
}

// Goes back to this day's morning. Returns false, and changes nothing, unless it's a closing.
pub fn Playthrough.try_day_again(edit self) -> Bool {
  if not @stint.today.is_closed() { return false }
  self = Playthrough(Session { ..@session, moves: [] })
  true
}

// It's had a move, and its last closing bell hasn't rung.
pub fn Playthrough.is_half_played(self) -> Bool { @session.has_moves() and not @stint.is_over() }
