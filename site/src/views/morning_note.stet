// What happened in the night.
import ../rules/night { banked_last_night }
import ../rules/people { Stall }
import ../rules/slate { Debt }
import ../state/game
import ../state/note
import ../words { capitalized, counted_out, name_of, overdue_in_words }

pub view MorningNote() {
  live nights = game.market.books.nights
  live banked = game.stint.market_after(@nights - 1).stalls.map(stall => banking_in_words(stall))
  live borrowed = game.day.usual_plan().dawn.slate.debts().map(loan_in_words)
  live overdue = game.market.overdue_debts().map(overdue_in_words)

  <section class="morning-note" aria-label="Morning note" tabindex="-1" autofocus>
    <header>
      <h2>"{game.day.title} morning"</h2>
      <button class="small" on.click={note.put_away()}>"Put the note away"</button>
    </header>
    <Part title="Banked last night" lines={@banked}/>
    <Part title="Borrowed" lines={@borrowed}/>
    <Part
      title="Overdue"
      lines={if @overdue.is_empty() { ["Nothing is overdue."] } else { @overdue }}
    />
  </section>
}

view Part(title: Str, lines: [Text]) {
  <div>
    <h3>{title}</h3>
    <ul>
      for line in lines { <li>{line}</li> }
    </ul>
  </div>
}

fn banking_in_words(stall: Stall) -> Text {
  cash = banked_last_night(game.market, stall)
  seller = capitalized(name_of(:seller(stall)))
  if cash.is_empty() { return "{seller} banked nothing." }
  "{seller} banked {cash.value()} ({counted_out(cash)})."
}

fn loan_in_words(loan: Debt) -> Text {
  "{capitalized(name_of(loan.debtor))} borrowed {loan.amount} from {name_of(loan.creditor)}."
}
