// The slate, drawn as a ring of faces with an arrow from each debtor to their creditor.
import ../art/figures { Head }
import ../rules/circles { find_circles }
import ../rules/people { Party }
import ../rules/slate { Circle, Debt, next_in }
import ../slate_layout { Arrow, arrows_of, face_radius, head_start, is_crowded, seating }
import ../state/game
import ../words { capitalized, debt_in_words, in_crowded_slate_order, overdue_in_words }

live slate = game.market.books.now.slate
live circle: Circle? = find_circles(@slate).first()
live seats = seating(game.market.books.dawn.slate, game.market.stalls)
live arrows = arrows_of(@slate, @seats)

fn label_of(party: Party) -> Text {
  if party is :seller(stall) { capitalized(stall.name) } else { "You" }
}

fn is_in_circle(debt: Debt) -> Bool {
  members = @circle else return false
  members.find(debt.debtor) is some(i) and next_in(members, i) == debt.creditor
}

pub view Chalkboard() {
  <section class="panel chalkboard" aria-label="The slate" tabindex="-1">
    <h2>"The slate"</h2>
    <svg viewBox="-150 -104 300 208" role="group" aria-label="Who owes whom">
      for arrow in @arrows key "{label_of(arrow.debt.debtor)} {label_of(arrow.debt.creditor)}" {
        <DebtArrow arrow={arrow}/>
      }
      for seat in @seats key label_of(seat.party) {
        (party, place) = (seat.party, seat.at)
        <g
          class="member"
          transform="translate({place.x.to_fixed(0)} {place.y.to_fixed(0)})"
          aria-hidden="true"
        >
          <circle r={face_radius}/>
          <g transform="translate(0 2) scale(0.75)"><Head party={party}/></g>
          <text x={place.x / 10.0} y={if place.y > -1.0 { 29 } else { -22 }}>
            {label_of(party)}
          </text>
        </g>
      }
    </svg>
    for debt in game.market.overdue_debts() key label_of(debt.creditor) {
      <p class="overdue-line" aria-hidden="true">{overdue_in_words(debt)}</p>
    }
    if @circle is some(circle) {
      <button class="cancel" on.click={game.cancel_circle()}>
        "Cancel {@slate.smallest_around(circle)} around the circle"
      </button>
    } else if @slate.is_clean() {
      <p>"Nobody owes anybody anything."</p>
    } else {
      <p>"Arrows point to who's owed. Close a circle of them, and it cancels."</p>
    }
    if is_crowded(@arrows) {
      <ul class="debts-in-words" aria-hidden="true">
        for debt in in_crowded_slate_order(@slate.debts()) key (debt.debtor, debt.creditor) {
          <li class.circling={is_in_circle(debt)}>{debt_in_words(debt)}</li>
        }
      </ul>
    }
  </section>
}

// It's drawn along the x axis and then turned to face the creditor.
view DebtArrow(arrow: Arrow) {
  (debt, from) = (arrow.debt, arrow.line.from)
  (length, degrees) = (arrow.line.length(), arrow.line.degrees())
  is_overdue = game.market.is_overdue(debt)

  <g
    class="debt"
    class.overdue={is_overdue}
    class.circling={is_in_circle(debt)}
    role="img"
    aria-label={if is_overdue { overdue_in_words(debt) } else { debt_in_words(debt) }}
    transform="translate({from.x.to_fixed(0)} {from.y.to_fixed(0)}) rotate({degrees})"
  >
    <path class="shaft" d="M19 0H{length - 20.0}"/>
    if arrow.amount_at is some(spot) {
      <g transform="translate({spot} 0) rotate({-degrees})">
        <circle r="9"/>
        <text y="5">"{debt.amount}"</text>
      </g>
    }
    <path d="M{length - head_start} -4.5l5 4.5l-5 4.5"/>
  </g>
}
