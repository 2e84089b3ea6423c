// Asking before a half-played day or week is thrown away.
import widgets/dialog
import ../state/starting { Choice, Unfinished }
import ../words { clock }
import ./wary_button { WaryButton }

// This outlasts even a slow double click on the day that was picked.
const time_to_read = 1s

pub view Question(picked: Choice, games: [Unfinished]) {
  live title: Text = if picked is :day(day) { day.title } else { "week" }
  live names = games.map(name_of).join(" and ")

  <dialog.AlertDialog
    class="question"
    aria-labelledby="question-title"
    aria-describedby="question-detail"
    on.close={starting.answer_no()}
  >
    <h2 id="question-title">"Throw away {@names}?"</h2>
    <div id="question-detail">
      <p>
        "A new {@title} would take the place of {games.map(whereabouts).join(" and ")}"
        if games.any(lost => lost.session.is_week()) { ". The whole week would be lost" }
        ", and you couldn't get {if games.size == 1 { "it" } else { "them" }} back."
      </p>
      if games.any(lost => not lost.is_own) {
        <p>"If the other tab is still open, you can play on there."</p>
      }
    </div>
    <footer>
      <WaryButton pause={time_to_read} on.click={starting.answer_yes()}>
        if picked == :week { "Yes, start a new week" } else { "Yes, start {@title}" }
      </WaryButton>
      <button class="primary" autofocus on.click={starting.answer_no()}>"Keep playing"</button>
    </footer>
  </dialog.AlertDialog>
}

fn name_of(lost: Unfinished) -> Text {
  moment = "{lost.session.day.title} at {clock(lost.time)}"
  if lost.session.is_week() { "the week, on {moment}" } else { moment }
}

fn whereabouts(lost: Unfinished) -> Text {
  kind = if lost.session.is_week() { "week" } else { "day" }
  if lost.is_own { "the {kind} you're in" } else { "the {kind} from another tab" }
}
