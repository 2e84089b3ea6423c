// The list of who's waiting for change.
import icons { Icon }
import ../art/figures { stall_color }
import ../rules/customer { Customer }
import ../state/game
import ../state/walking
import ../words { capitalized, name_of, trade_of }

pub view Calls() {
  // A phone's bar scrolls sideways, and mustn't be left at the calls that are too far to reach.
  task show_first_call {
    restart on game.market.time, game.waiting

    await next_draw()
    Window.scroll("call-list", 0, 0)
  }

  <section class="panel calls" aria-label="Calls for change" tabindex="-1">
    <h2>"Calls for change"</h2>
    if game.waiting.size > 1 {
      <p class="call-count">"{game.waiting.size} calls"<Icon name={icons.move_horizontal}/></p>
    }
    <ul id="call-list" aria-live="polite">
      for customer in game.waiting key customer.stall() { <li><Call customer={customer}/></li> }
    </ul>
    if game.waiting.is_empty() {
      <p class="aside">
        if walking.is_quiet {
          "Nobody's stuck. It's a good time to collect coins, or to pay back what you owe."
        } else {
          "Closing is near, and there are still debts on the slate."
        }
      </p>
    }
    <button class="wait" on.click={walking.toggle_waiting()}>
      <Icon name={icons.hourglass}/>
      if walking.wait_for_call.running {
        "Stop waiting"
      } else if walking.is_quiet {
        "Wait for a call"
      } else {
        "Wait one step"
      }
    </button>
  </section>
}

view Call(customer: Customer) {
  stall = customer.stall()
  sale = customer.visit.sale
  distance = game.market.runner_at.distance_to(stall)
  steps_left = game.market.steps_left(customer)

  <button
    class="plain call"
    class.too-far={distance > steps_left}
    style.border-left-color={stall_color(stall)}
    on.click={walking.walk_to(stall)}
  >
    <strong>"{capitalized(trade_of(stall))} needs to give {customer.change_due()}"</strong>
    <span class="order">
      "{name_of(:shopper(sale.shopper))} offers {customer.offered.value()} for {customer.visit.ware} at {sale.price}."
    </span>
    <span class="timing" class.urgent={distance >= steps_left}>
      "{patience(steps_left)} · {how_far(distance, steps_left)}"
    </span>
  </button>
}

fn patience(steps_left: Int) -> Text {
  if steps_left == 0 { "Last chance" } else { "Waits {steps_left.with_noun("step", "steps")}" }
}

fn how_far(distance: Int, steps_left: Int) -> Text {
  if distance == 0 { return "you're here" }
  if distance > steps_left { "too far to reach" } else { "you're {distance} away" }
}
