// Making money, markets and played games, for the tests of the rules and of the page.
import random { Rng }
import ./advice { advise }
import ./books { Holdings, Sale, Swap }
import ./customer { Visit }
import ./day { Day }
import ./ledger { Ledger }
import ./market { Market, Plan }
import ./money { Cash, Kind }
import ./move { Move }
import ./people { Party }
import ./piece { Piece }
import ./playthrough { Playthrough }
import ./session { Session }
import ./slate { Slate }
import ./stint { Stint }

pub const baker = Party.seller(:baker)
pub const florist = Party.seller(:florist)
pub const cheese = Party.seller(:cheese)

// Lets a test write cash by its face values, as in `cash([20, 3, 3])`.
pub fn cash(values: [Int]) -> Cash {
  Cash.of(
    values.map(
      value => Kind.all.first_where(kind => kind.value == value)
        else panic("no piece is worth {value}")
    )
  )
}

pub fn slate_of(debts: [(Party, Party, Int)]) -> Slate {
  var slate = Slate()
  for (debtor, creditor, amount) in debts { slate.chalk_up(debtor, creditor, amount) }
  slate
}

pub fn ledger_of(holdings: [(Party, List<Int>)]) -> Ledger {
  Ledger(
    holdings.flat_map(((party, values)) => cash(values).pieces().map(kind => Piece(kind, party)))
  )
}

// The runner is at the florist's, where a customer will wait three more steps for their change.
// Once a night has passed, what the runner owes is overdue.
pub fn stuck_market(
  satchel: List<Int> = [],
  debts: [(Party, Party, Int)] = [],
  till: List<Int> = [50, 10],
  due: Int = 6,
  nights: Int = 0,
) -> Market {
  ledger = ledger_of([
    (:runner, satchel),
    (baker, [4, 3, 3, 1]),
    (florist, till),
    (cheese, [20]),
    (:shopper(0), [20]),
  ])
  sale = Sale { shopper: 0, stall: :florist, price: 20 - due }
  var market = Market(Plan {
    nights,
    stalls: [:baker, :florist, :cheese],
    dawn: Holdings { ledger, slate: slate_of(debts) },
    visits: [Visit { sale, ware: "tulips", arrival: 1, deadline: 4 }],
  })

  market.step(:florist)
  market
}

pub fn hinted_move(market: Market) -> Move {
  match advise(market) {
    :walk(stall, _) => :step(stall)
    :swap(swap, _) => :swap(swap)
    :cancel(_) => :cancel_circle
    :wait => :step(market.runner_at)
  }
}

// The market may refuse it.
pub fn random_move(market: Market, edit rng: Rng) -> Move {
  signers = market.stalls.filter(signer => market.payable_with(signer) is not none)
  if not signers.is_empty() and rng.chance(0.3) {
    return :pay_with_iou(signers[rng.below(signers.size)])
  }

  if rng.chance(0.5) { return :step(market.stalls[rng.below(market.stalls.size)]) }
  if rng.chance(0.1) { return :cancel_circle }
  given = Cash.of(market.satchel().pieces().filter(_ => rng.chance(0.3)))
  taken = Cash.of(market.till(market.runner_at).pieces().filter(_ => rng.chance(0.2)))
  :swap(Swap { given, taken })
}

// Passes the night if it's a closing, and then tries one move. Returns whether that was made.
pub fn play_on(edit played: Playthrough, move_in: fn(Market) -> Move) -> Bool {
  _ = played.go_on()
  played.play(move_in(played.stint.today))
}

// The same day or week, played on to its last closing bell.
pub fn played_by_the_hints(start: Session) -> Session {
  var played = Playthrough(start)
  while not played.stint.is_over() { expect play_on(edit played, hinted_move) }
  played.session
}

// This day's morning, in a week whose earlier days were played by the hints.
pub fn morning_by_the_hints(day: Day) -> Session {
  days = played_by_the_hints(Session.new_week()).earlier_days else panic("it's a week")
  Session { day, seed: day.usual_seed(), earlier_days: days[..Int(day)].list() }
}

// A day's first step is taken for the runner, so this many more reach the closing bell.
pub const whole_day = 59

// To idle is to wait at the baker's.
pub fn idle_steps(count: Int) -> List<Move> { List.filled(count, Move.step(:baker)) }

// A single day that's been idle for so many steps.
pub fn idle_day(day: Day, steps: Int = whole_day) -> Session {
  Session { day, seed: day.usual_seed(), moves: idle_steps(steps) }
}

// A week that's been idle until this day, and then for so many of its steps.
pub fn idle_week(day: Day, steps: Int = whole_day) -> Session {
  Session {
    ..idle_day(day, steps: steps),
    earlier_days: List.filled(Int(day), idle_steps(whole_day)),
  }
}

pub fn idle(edit week: Stint) {
  while week.play(:step(week.today.runner_at)) {}
}

// A week in which the runner has waited at the baker's until this day's closing.
pub fn idle_until(last: Day) -> Stint {
  var week = Stint.week()
  idle(edit week)
  for _ in 0..Int(last) {
    expect week.go_on()
    idle(edit week)
  }

  week
}
