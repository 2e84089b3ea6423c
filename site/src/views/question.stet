// Asking before a half-played day is thrown away.
import widgets/dialog
import ../game
import ../rules/week { Day }
import ../words { clock }
import ./wary_button { WaryButton }

// This outlasts even a slow double click on the day that was picked.
const time_to_read = 1s

pub view Question(picked: Day) {
  <dialog.AlertDialog
    class="question"
    aria-labelledby="question-title"
    aria-describedby="question-detail"
    on.close={game.keep_playing()}
  >
    <h2 id="question-title">"Throw away {game.day.title} at {clock(game.market.time)}?"</h2>
    <p id="question-detail">
      "A new {picked.title} would take the place of the day you're in, and you couldn't get it back."
    </p>
    <footer>
      <WaryButton pause={time_to_read} on.click={game.throw_day_away()}>
        "Yes, start {picked.title}"
      </WaryButton>
      <button class="primary" autofocus on.click={game.keep_playing()}>"Keep playing"</button>
    </footer>
  </dialog.AlertDialog>
}
