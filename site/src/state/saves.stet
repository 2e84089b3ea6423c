// The saved games that the browser keeps, and which of them a tab opens.
import storage
import ../rules/day { Day }
import ../rules/session { Session }

// A tab only takes its game from these when the page opens, so two tabs can each play their own.
live latest_save = storage.slot<Session?>("session", none)
live tab_save = storage.slot<Session?>("tab-session", none, area: :session)

// The game that this tab opened with.
pub var resumed = session_to_resume()

// A tab goes back to its own game, unless another tab has played on from just there.
fn session_to_resume() -> Session {
  latest = @latest_save.value else Session { day: :monday, seed: Day.monday.usual_seed() }
  if @tab_save.value is some(own) and not latest.continues(own) { own } else { latest }
}

// Another tab may replace the latest save before this one has made a move.
task keep_resumed { @tab_save.set(@resumed) }

pub fn save(session: Session) {
  @tab_save.set(copy session)
  @latest_save.set(copy session)
}

// The game that a new tab would open, whichever tab saved it.
pub fn read_latest() -> Session? {
  // A tab that's been frozen in the background hasn't heard of the others' saves.
  @latest_save.read_again()
  @latest_save.value
}
