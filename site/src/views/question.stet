// Asking before a half-played day or week is thrown away.
import widgets/dialog
import ../game { Choice }
import ../words { clock }
import ./wary_button { WaryButton }

// This outlasts even a slow double click on the day that was picked.
const time_to_read = 1s

pub view Question(picked: Choice) {
  live title: Text = if picked is :day(day) { day.title } else { "week" }
  live moment = "{game.day.title} at {clock(game.market.time)}"

  <dialog.AlertDialog
    class="question"
    aria-labelledby="question-title"
    aria-describedby="question-detail"
    on.close={game.keep_playing()}
  >
    <h2 id="question-title">
      if game.stint.is_week {
        "Throw away the week, on {@moment}?"
      } else {
        "Throw away {@moment}?"
      }
    </h2>
    <p id="question-detail">
      "A new {@title} would take the place of the "
      if game.stint.is_week {
        "week you're in. The whole week would be lost, and you couldn't get it back."
      } else {
        "day you're in, and you couldn't get it back."
      }
    </p>
    <footer>
      <WaryButton pause={time_to_read} on.click={game.throw_away()}>
        if picked == :week { "Yes, start a new week" } else { "Yes, start {@title}" }
      </WaryButton>
      <button class="primary" autofocus on.click={game.keep_playing()}>"Keep playing"</button>
    </footer>
  </dialog.AlertDialog>
}
