import random { Rng }
import ./books { Swap }
import ./day { Day }
import ./helpers { hinted_move, random_move }
import ./move { Move }
import ./stint { Stint }
import ./suggestions { suggest }

// A slow model of the night, written from the rules under "The whole week" in README.md and not
// from night.stet, so that one slip can't change both. It knows each piece's holder, and keeps
// count of the steps that have gone by when each arrived.
data Spot { kind: Kind, holder: Party, arrived: Int }
data Model { spots: List<Spot>, balances: Map<Party, Int>, owed: Map<(Party, Party), Int> }

fn model_of(holdings: Holdings) -> Model {
  spots = holdings.ledger.pieces.map(piece => {
    arrived = piece.hops.last().map(hop => hop.occasion.nights * 100 + hop.occasion.time) else -1
    Spot { kind: piece.kind, holder: piece.holder, arrived }
  })

  owed = Map.of(holdings.slate.debts(), debt => ((debt.debtor, debt.creditor), debt.amount))
  Model { spots, balances: holdings.balances.filter((_, balance) => balance != 0), owed }
}

// From the top down.
fn Model.pile(self, holder: Party, kind: Kind) -> List<Int> {
  List
    .filled_by(@spots.size, serial => Int(serial))
    .filter(serial => @spots[serial].holder == holder and @spots[serial].kind == kind)
    .sorted_by(serial => (-@spots[serial].arrived, serial))
}

fn Model.credit(edit self, party: Party, amount: Int) {
  @balances.get_or_insert(party, 0) += amount
  @balances.retain((_, balance) => balance != 0)
}

fn Model.bank_all_but(edit self, party: Party, kept: Int, now: Int) {
  for kind in Kind.all {
    while @pile(party, kind).size > kept {
      @spots[@pile(party, kind)[0]] = Spot { kind, holder: :bank, arrived: now }
      @credit(party, kind.value)
    }
  }
}

fn Model.draw(edit self, party: Party, usual: Plan, now: Int) {
  for piece in usual.dawn.ledger.pieces.filter(piece => piece.holder == party) {
    @spots[@pile(:bank, piece.kind)[0]] = Spot { kind: piece.kind, holder: party, arrived: now }
    @credit(party, -piece.kind.value)
  }
}

fn Model.borrow(edit self, loan: Debt) {
  @credit(loan.creditor, -loan.amount)
  @credit(loan.debtor, loan.amount)
  net = loan.amount
    + (@owed.swap_remove((loan.debtor, loan.creditor)) else 0)
    - (@owed.swap_remove((loan.creditor, loan.debtor)) else 0)
  if net > 0 { @owed[(loan.debtor, loan.creditor)] = net }
  if net < 0 { @owed[(loan.creditor, loan.debtor)] = -net }
}

const first_days: List<(Stall, Int)> = [(:tea, 1), (:fish, 2), (:potter, 3)]

fn morning_after(closed: Market, nights: Int) -> Model {
  var model = model_of(closed.books.now)
  usual = Day.all[nights].usual_plan()
  for shopper in 0..24 { model.bank_all_but(:shopper(shopper), 0, nights * 100 - 40) }
  for stall in closed.stalls { model.bank_all_but(:seller(stall), 2, nights * 100 - 40) }
  for shopper in 0..24 { model.draw(:shopper(shopper), usual, nights * 100) }
  for (stall, first_day) in first_days {
    if nights == first_day { model.draw(:seller(stall), usual, nights * 100) }
  }

  for loan in usual.dawn.slate.debts() { model.borrow(loan) }
  model
}

test "however a week is played, each night does just what the model does" {
  set_time_limit(240s)
  var week = Stint.week(), rng = random.new(each(0..12))
  for nights in 1..6 {
    while not week.today.is_closed() { _ = week.play(random_move(week.today, edit rng)) }
    expect week.go_on()
    expect model_of(week.today.books.dawn) == morning_after(week.earlier[nights - 1], nights)
    for stall in week.earlier[nights - 1].stalls {
      kept = week.today.books.dawn.ledger.cash_of(:seller(stall))
      expect kept.plus(banked_last_night(week.today, stall)) == week.earlier[nights - 1].till(stall)
    }
  }
}

fn runners_debts(market: Market) -> List<Int> {
  Stall.all.map(stall => market.books.now.slate.owed(:runner, :seller(stall)))
}

// What's overdue is worked out here from the slate alone.
test "however a week has gone, no overdue debt grows, and nothing that's proposed is refused" {
  set_time_limit(240s)
  seed = each(0..12)
  var week = Stint.week(), rng = random.new(seed), overdue = List.filled(6, 0), move_count = 0
  while not week.is_over() {
    if week.go_on() {
      overdue = runners_debts(week.earlier[week.earlier.size - 1])
      continue
    }

    for suggestion in suggest(week.today) { expect week.today.refusal(suggestion.swap) is none }
    if rng.below(12) < seed % 6 {
      _ = week.play(random_move(week.today, edit rng))
    } else {
      expect week.play(hinted_move(week.today))
    }

    for i, debt in runners_debts(week.today) {
      if overdue[i] > 0 {
        expect debt <= overdue[i]
        overdue[i] = debt
      }
    }

    expect week.today.overdue == Stall.all.filter(stall => overdue[Int(stall)] > 0)

    // The hints mustn't go round and round while the clock stands still.
    move_count += 1
    expect move_count < 2000
  }
}

// Borrows or lends the largest piece that the seller will allow, so that debts run high.
fn bold_move(market: Market, edit rng: Rng) -> Move {
  is_borrowing = Int(market.runner_at) % 2 == market.books.nights / 2 % 2
  source = if is_borrowing { market.till(market.runner_at) } else { market.satchel() }
  for kind in source.pieces() {
    swap = if is_borrowing {
      Swap { taken: Cash.of([kind]) }
    } else {
      Swap { given: Cash.of([kind]) }
    }

    if market.refusal(swap) is none { return :swap(swap) }
  }

  :step(market.stalls[rng.below(market.stalls.size)])
}

test "however much is paid with IOUs, each night's loans are made in full and within the limit" {
  set_time_limit(240s)
  var held_back = 0
  for seed in 0..6 {
    var week = Stint.week(), rng = random.new(seed)
    while not week.is_over() {
      if week.go_on() {
        nights = week.earlier.size
        expect model_of(week.today.books.dawn) == morning_after(week.earlier[nights - 1], nights)
      }

      for signer in Stall.all {
        if not week.play(:pay_with_iou(signer)) { continue }
        slate = week.today.books.now.slate
        still_owing = slate.owed(:runner, :seller(week.today.runner_at))
        if min(still_owing, slate.owed(:seller(signer), :runner)) > 0 { held_back += 1 }
      }

      expect week.play(bold_move(week.today, edit rng))
      expect week.today.books.now.slate.debts().all(debt => debt.amount <= 50)
    }
  }

  expect held_back > 0
}
