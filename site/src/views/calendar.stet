// Choosing a day to play, or the whole week.
import widgets/dialog
import ../art/ribbon { Ribbon }
import ../rules/day { Day }
import ../rules/rosettes { Rosette }
import ../rules/stint { days_in_week }
import ../state/game
import ../state/starting
import ../state/trophies
import ./double_click { slowest_double_click }
import ./wary_button { WaryButton }

pub view Calendar(on.close) {
  live best_week = "{trophies.best_week} of {days_in_week * Rosette.all.size}"

  <dialog.Dialog class="calendar" aria-label="Market week" on.close={on.close()}>
    <h2>"Market week"</h2>
    <ul>
      for day in Day.all {
        <li>
          <WaryButton
            pause={slowest_double_click}
            class="plain"
            aria-label="Play {day.title}"
            aria-description="{trophies.best_on(day).with_noun("rosette", "rosettes")} won"
            aria-current={day == game.day and not game.stint.is_week}
            on.click={
              starting.pick(:day(day))
              on.close()
            }
          >
            <strong>{day.title}</strong>
            <span class="aside">{day.forecast}</span>
            <span class="prizes">
              for i in 0..Rosette.all.size { <Ribbon is_won={i < trophies.best_on(day)}/> }
            </span>
          </WaryButton>
        </li>
      }
      <li class="whole-week">
        <WaryButton
          pause={slowest_double_click}
          class="plain"
          aria-label="Play the whole week"
          aria-description="{@best_week} rosettes won"
          aria-current={game.stint.is_week}
          on.click={
            starting.pick(:week)
            on.close()
          }
        >
          <strong>"Play the whole week"</strong>
          <span class="aside">"Monday to Saturday, with money and debts carried overnight."</span>
          <span class="prizes"><Ribbon is_won={trophies.best_week > 0}/>{@best_week}</span>
        </WaryButton>
      </li>
    </ul>
    <footer>
      <p class="aside">
        "Picking a day starts it from the morning, in place of the "
        if game.stint.is_week { "week" } else { "one" }
        " you're in."
      </p>
      <button autofocus on.click={on.close()}>"Back to {game.day.title}"</button>
    </footer>
  </dialog.Dialog>
}
