// The advice, put into words.
import icons { Icon }
import ../rules/advice { Advice, advise }
import ../rules/books { Swap }
import ../rules/suggestions { Purpose }
import ../state/game
import ../words { spelled_out, trade_of }

pub view Hint() {
  live advice = advise(game.market)
  live is_first_move = game.day == :monday
    and game.market.books.now == game.market.books.dawn
    and game.market.time == 1

  <p class="hint" role="status">
    <Icon name={icons.lightbulb}/>
    <span>
      if @is_first_move {
        <strong>"Everyone here has money, but it's all in the wrong sizes. "</strong>
      }
      <span class="advice">{in_words(@advice)}</span>
    </span>
  </p>
}

fn in_words(step: Advice) -> Text {
  match step {
    :walk(stall, purpose) =>
      "Click the {trade_of(stall)}'s stall to run there and {errand(purpose)}."
    :swap(swap, purpose) => "To {errand(purpose)}, {terms(swap)} at the counter below."
    :cancel(_) => "The debts have come round in a circle. Cancel it on the slate."
    :wait => "There's nothing to run for just now, so wait."
  }
}

fn errand(purpose: Purpose) -> Text {
  match purpose {
    :give_change => "get their customer served"
    :fetch_for(stall) => "fetch change for the {trade_of(stall)}"
    :settle_up | :square_account => "work off the debts on the slate"
  }
}

fn terms(swap: Swap) -> Text {
  if swap.given.is_empty() { return "take {spelled_out(swap.taken)}" }
  if swap.taken.is_empty() { return "give {spelled_out(swap.given)}" }
  "give {spelled_out(swap.given)} and take {spelled_out(swap.taken)}"
}
