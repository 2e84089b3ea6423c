// The counter's buttons for paying this seller with another's IOU.
import ../rules/people { Stall }
import ../state/game
import ../state/walking
import ../words { trade_of }
import ./double_click

pub view Payments() {
  live payments = game.market.stalls.filter_map(
    signer => game.market.payable_with(signer).map(amount => (signer, amount))
  )

  if not @payments.is_empty() {
    <div class="payments" role="group" aria-label="IOUs to pay with">
      for (signer, amount) in @payments key signer {
        <button
          class="small"
          disabled={double_click.is_guarding}
          on.click={
            // The button is about to go, and other controls will move under the pointer.
            double_click.guard_spot(event.client_x, event.client_y)
            pay_with(signer)
          }
        >
          "Pay {amount} with the {trade_of(signer)}'s IOU"
        </button>
      }
    </div>
  }
}

fn pay_with(signer: Stall) {
  walking.stand_still()
  _ = game.play(:pay_with_iou(signer))
}
