// How the day went.
import ../art/ribbon { Ribbon }
import ../rules/rosettes { Rosette, served_without_runner }
import ../state/game
import ../state/starting
import ../words { debt_in_words, in_closing_order }
import ./wary_button { WaryButton }
import ./week_table { WeekTable }

// Someone who's clicking through the last steps needs this long to see that the day is over.
const time_to_notice = 1500ms

pub view Report() {
  live unaided = served_without_runner(game.market)
  live debts = in_closing_order(game.market.books.now.slate.debts())

  <section class="panel report" aria-label="How the day went" tabindex="-1" autofocus>
    <h2>"{game.day.title}'s closing bell"</h2>
    <ul class="rosettes">
      for rosette in Rosette.all {
        is_won = rosette.is_won(game.market)
        <li class.won={is_won}><Ribbon is_won={is_won}/>{rosette.goal}</li>
      }
    </ul>
    <p class="outcome">
      <strong>
        "{game.market.served_count()} of {game.market.visits.size} sales went through."
      </strong>
      " With no runner, it would have been {@unaided}."
    </p>
    // A week's debts can be a long list, so its buttons come before them.
    if game.stint.is_week {
      if game.stint.is_over() { <p>"That's the end of the week."</p> }
      <footer><WeekButtons/></footer>
      <WeekTable/>
    }
    if not @debts.is_empty() {
      <ul class="aside unpaid">
        for line in @debts.map(debt_in_words) { <li>{line}</li> }
      </ul>
    }
    if not game.stint.is_week { <footer><DayButtons/></footer> }
  </section>
}

view DayButtons() {
  <WaryButton pause={time_to_notice} on.click={starting.pick(:day(game.day))}>
    if game.day.seed is none { "Another Sunday" } else { "Try again" }
  </WaryButton>
  if game.day.next() is some(next) {
    <WaryButton class="primary" pause={time_to_notice} on.click={starting.pick(:day(next))}>
      "On to {next.title}"
    </WaryButton>
  }
}

view WeekButtons() {
  <WaryButton pause={time_to_notice} on.click={starting.try_day_again()}>"Try again"</WaryButton>
  if game.stint.has_more_days() {
    <WaryButton class="primary" pause={time_to_notice} on.click={starting.go_on()}>
      "On to {game.stint.day_after(game.market.books.nights + 1).title}"
    </WaryButton>
  }
}
