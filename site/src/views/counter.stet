// The counter where the runner stands, on which a swap is laid out before it's made.
import ../art/currency { Token }
import ../art/figures { stall_color }
import ../rules/books { Swap }
import ../rules/change { make_change }
import ../rules/market { Refusal, credit_limit, satchel_room }
import ../rules/money { Cash, Kind }
import ../rules/suggestions { Purpose, suggest }
import ../state/game
import ../state/offer { Side }
import ../state/walking
import ../words { name_of, spelled_out, trade_of }
import ./double_click { PressGuard }
import ./payments { Payments }

live stall = game.market.runner_at
live seller = trade_of(@stall)
live debt = game.market.books.now.slate.net_owed(:runner, :seller(@stall))
live iou = offer.swap.iou()
live refusal = game.market.refusal(offer.swap)
live is_bare = offer.swap.given.is_empty() and offer.swap.taken.is_empty()

// Picking up a piece on the way past ends the walk there.
fn propose(swap: Swap) {
  walking.stand_still()
  offer.propose(swap)
}

fn lay_out(side: Side, kind: Kind, count: Int) { propose(offer.with_more(side, kind, count)) }

pub view Counter() {
  live satchel = game.market.satchel()

  <section
    class="panel counter"
    aria-label="The counter"
    tabindex="-1"
    style.border-top-color={stall_color(@stall)}
  >
    <header><h2>"At the {@seller}'s"</h2><Suggestions/></header>
    <Payments/>
    <div class="sides">
      <div class="side mine">
        <h3>"Your satchel" <small>"{@satchel.piece_count()} of {satchel_room} pieces"</small></h3>
        <Piles
          cash={@satchel.without(offer.swap.given)}
          verb="Give"
          on.pick={lay_out(:given, value, 1)}
        />
        <Tray
          cash={offer.swap.given}
          iou={@iou}
          title="You give"
          undo="Keep"
          on.pick={lay_out(:given, value, -1)}
        />
      </div>
      <span class="equals" aria-hidden="true">"="</span>
      <div class="side theirs">
        <h3>
          "The {@seller}'s till"
          if game.market.overdue.has(@stall) {
            <strong class="overdue-tag">"You owe {@debt}, overdue"</strong>
          }
        </h3>
        <Piles
          cash={game.market.till(@stall).without(offer.swap.taken)}
          verb="Take"
          on.pick={lay_out(:taken, value, 1)}
        />
        <Tray
          cash={offer.swap.taken}
          iou={-@iou}
          title="You take"
          undo="Leave"
          on.pick={lay_out(:taken, value, -1)}
        />
      </div>
    </div>
    <footer>
      <p class="verdict" role="status" class.refused={@refusal is not none and not @is_bare}>
        {verdict()}
      </p>
      <button class="ghost" disabled={@is_bare} on.click={offer.clear()}>"Clear"</button>
      <button class="primary" disabled={@refusal is not none} on.click={offer.make()}>
        if @iou == 0 { "Swap" } else { "Swap with an IOU" }
      </button>
    </footer>
  </section>
  <PressGuard/>
}

view Piles(cash: Cash, verb: Str, on.pick: Kind) {
  <div class="piles">
    for kind in Kind.all {
      count = cash.count(kind)
      <button
        class="plain"
        aria-label="{verb} a {kind.value}"
        aria-description="{count} left"
        disabled={count == 0}
        on.click={on.pick(kind)}
      >
        <Token kind={kind}/>
        <span class="count">"×{count}"</span>
      </button>
    }
  </div>
}

// The IOU lies in whichever tray is short, so the two totals are always the same.
view Tray(cash: Cash, iou: Int, title: Str, undo: Str, on.pick: Kind) {
  <div class="tray">
    <p>{title} <strong class="total">"{cash.value() + max(iou, 0)}"</strong></p>
    <div class="laid-out">
      for i, kind in cash.pieces() key i {
        <button class="plain" aria-label="{undo} the {kind.value}" on.click={on.pick(kind)}>
          <Token kind={kind}/>
        </button>
      }
      if iou > 0 { <span class="iou">"IOU {iou}"</span> }
    </div>
  </div>
}

view Suggestions() {
  live suggestions = suggest(game.market)

  <div class="suggestions" role="group" aria-label="Swaps to lay out">
    for suggestion in @suggestions key label_of(suggestion.purpose) {
      <button
        class="small"
        aria-pressed={offer.swap == suggestion.swap}
        on.click={propose(suggestion.swap)}
      >
        {label_of(suggestion.purpose)}
      </button>
    }
  </div>
}

fn label_of(purpose: Purpose) -> Text {
  match purpose {
    :give_change => "Make their change"
    :fetch_for(other) => "Fetch for the {trade_of(other)}"
    :settle_up => "Settle up"
    :square_account => "Square their account"
  }
}

// Says what would come of the swap that's laid out.
fn verdict() -> Text {
  if @is_bare {
    return "Pick pieces from either side. An IOU makes up any difference."
  }

  if @refusal is some(refusal) { return explanation(refusal) }
  "{effect_on_debt()} {effect_on_customer()}".trim()
}

fn explanation(reason: Refusal) -> Text {
  match reason {
    :closed => "The market has closed."
    :nothing_offered => "Those are the same pieces on both sides."
    :pieces_missing => "Those pieces have gone."
    :satchel_full => "Your satchel only holds {satchel_room} pieces."
    :overdue => "The {@debt} that you owe is overdue, so the {@seller} won't lend you any more until it's all paid."
    :too_much_credit => "Neither of you may owe the other more than {credit_limit}."
  }
}

fn effect_on_debt() -> Text {
  if @iou == 0 { return "An even swap." }
  owed = @debt + @iou
  if owed == 0 { return "That settles up between you." }
  if owed > 0 { "You'll owe the {@seller} {owed}." } else { "The {@seller} will owe you {-owed}." }
}

fn effect_on_customer() -> Text {
  customer = game.waiting.first_where(customer => customer.stall() == @stall) else return ""
  shopper = name_of(:shopper(customer.visit.sale.shopper))
  till = game.market.till(@stall).without(offer.swap.taken).plus(offer.swap.given)
  match make_change(till, customer.change_due()) {
    some(change) => "{shopper} will get {spelled_out(change)} in change."
    none => "There's still no {customer.change_due()} for {shopper}."
  }
}
