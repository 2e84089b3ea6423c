// The customers in the street, and what they're saying.
import ../art/currency { Face }
import ../art/figures { Figure }
import ../art/town { center_of }
import ../rules/customer { Customer }
import ../rules/money { Cash }
import ../state/game

// The latest customer at each stall stays in the picture, and fades once they've finished.
pub view Customers() {
  for stall in game.market.stalls {
    customer = game.market.customers.last_where(customer => customer.stall() == stall) else continue
    <g transform="translate({center_of(stall)} 0)" aria-hidden="true">
      <Visitor key={customer.visit.arrival} customer={customer}/>
    </g>
  }
}

fn has_left(customer: Customer, now: Int) -> Bool {
  match customer.outcome {
    :waiting => false
    :served(time, _) => now > time + 1
    :gave_up => now > customer.visit.deadline + 2
  }
}

view Visitor(customer: Customer) {
  <g class="visitor" class.gone={has_left(customer, game.market.time)}>
    <g transform="translate(-27 374)">
      <Figure
        party={:shopper(customer.visit.sale.shopper)}
        mood={if customer.is_served() { :glad } else { :worried }}
      />
    </g>
    <g transform="translate(50 328)">
      match customer.outcome {
        :waiting => <Plea
          due={customer.change_due()}
          steps_left={game.market.steps_left(customer)}
        />
        :served(_, change) => <Thanks change={change}/>
        :gave_up => <g class="speech sorry"><Bubble/><text y="5">"Never mind."</text></g>
      }
    </g>
  </g>
}

view Bubble() {
  <path
    class="bubble"
    d="M-41-33H41q10 0 10 10V23q0 10-10 10H-41q-10 0-10-10V-2l-9-6l9-7V-23q0-10 10-10Z"
  />
}

view Plea(due: Int, steps_left: Int) {
  <g class="speech plea" class.urgent={steps_left <= 2}>
    <Bubble/>
    <text y="-16">"Change due"</text>
    <text class="due" y="13">"{due}"</text>
    for pip in 0..steps_left {
      <circle cx={pip * 10 - (steps_left - 1) * 5} cy="23" r="3.5"/>
    }
    if steps_left == 0 { <text class="last-chance" y="27">"Last chance!"</text> }
  </g>
}

view Thanks(change: Cash) {
  pieces = change.pieces()
  spacing = min(40, 70 / max(pieces.size - 1, 1))

  <g class="speech thanks">
    <Bubble/>
    <text y={if pieces.is_empty() { 5 } else { -12 }}>
      if pieces.is_empty() { "That's exact!" } else { "Thank you!" }
    </text>
    for i, kind in pieces key i {
      <g transform="scale(0.8) translate({i * spacing - (pieces.size - 1) * spacing / 2} 15)">
        <Face kind={kind}/>
      </g>
    }
  </g>
}
