import random { Rng }
import ./advice { Advice }
import ./books { Holdings, Sale, Swap }
import ./customer { Visit }
import ./market { Market, Plan }
import ./ledger { Ledger }
import ./money { Cash, Kind }
import ./people { Party }
import ./piece { Piece }
import ./session { Move }
import ./slate { Slate }
import ./stint { Stint }
import ./week { Day }

pub const baker = Party.seller(:baker)
pub const florist = Party.seller(:florist)
pub const cheese = Party.seller(:cheese)

// Lets a test write cash by its face values, as in `cash([20, 3, 3])`.
pub fn cash(values: [Int]) -> Cash {
  Cash.of(
    values.map(
      value => Kind.all.first_where(kind => kind.value == value)
        else panic("no piece is worth {value}")
    )
  )
}

pub fn slate_of(debts: [(Party, Party, Int)]) -> Slate {
  var slate = Slate()
  for (debtor, creditor, amount) in debts { slate.chalk_up(debtor, creditor, amount) }
  slate
}

pub fn ledger_of(holdings: [(Party, List<Int>)]) -> Ledger {
  Ledger(
    holdings.flat_map(((party, values)) => cash(values).pieces().map(kind => Piece(kind, party)))
  )
}

// The runner is at the florist's, where a customer will wait three more steps for their change.
// On any day after the first, what the runner owes is overdue.
pub fn stuck_market(
  satchel: List<Int> = [],
  debts: [(Party, Party, Int)] = [],
  till: List<Int> = [50, 10],
  due: Int = 6,
  day: Int = 0,
) -> Market {
  ledger = ledger_of([
    (:runner, satchel),
    (baker, [4, 3, 3, 1]),
    (florist, till),
    (cheese, [20]),
    (:shopper(0), [20]),
  ])
  sale = Sale { shopper: 0, stall: :florist, price: 20 - due }
  var market = Market(Plan {
    day,
    stalls: [:baker, :florist, :cheese],
    dawn: Holdings { ledger, slate: slate_of(debts) },
    visits: [Visit { sale, ware: "tulips", arrival: 1, deadline: 4 }],
  })

  market.step(:florist)
  market
}

pub fn move_for(advice: Advice, market: Market) -> Move {
  match advice {
    :walk(stall, _) => :step(stall)
    :swap(swap, _) => :swap(swap)
    :cancel(_) => :cancel_circle
    :wait => :step(market.runner_at)
  }
}

// The market may refuse it.
pub fn random_move(market: Market, edit rng: Rng) -> Move {
  signers = market.stalls.filter(signer => market.payable_with(signer) is not none)
  if not signers.is_empty() and rng.chance(0.3) {
    return :pay_with_iou(signers[rng.below(signers.size)])
  }

  if rng.chance(0.5) { return :step(market.stalls[rng.below(market.stalls.size)]) }
  if rng.chance(0.1) { return :cancel_circle }
  given = Cash.of(market.satchel().pieces().filter(_ => rng.chance(0.3)))
  taken = Cash.of(market.till(market.runner_at).pieces().filter(_ => rng.chance(0.2)))
  :swap(Swap { given, taken })
}

pub fn idle(edit week: Stint) {
  while week.play(:step(week.today.runner_at)) {}
}

// A week in which the runner has waited at the baker's until this day's closing.
pub fn idle_until(last: Day) -> Stint {
  var week = Stint.week()
  idle(edit week)
  for _ in 0..Int(last) {
    expect week.go_on()
    idle(edit week)
  }

  week
}
