import ./books { Swap }
import ./helpers { baker, cash, cheese, florist, idle, idle_until, slate_of }
import ./people { Stall }

const tea = Party.seller(:tea)

fn single_monday() -> Stint { Stint.single(:monday, Day.monday.usual_plan()) }

test "Monday opens as it does by itself, with the bank's pieces numbered after its own" {
  (week, single) = (Stint.week(), single_monday())
  pieces = week.dawn.ledger.pieces
  expect pieces[..31] == single.dawn.ledger.pieces
    and week.today.customers == single.today.customers
  expect pieces.size == 289 and pieces[31..].all(piece => piece.holder == :bank)
  expect week.dawn.ledger.cash_of(:bank).value() == 2326
  expect [baker, tea].map(party => week.dawn.at_bank(party)) == [0, 26]
}

test "after an idle Monday, each seller opens with what they kept or drew" {
  var week = idle_until(:monday)
  expect week.go_on() and week.today.time == 1 and week.today.served_count() == 1
  expect week.today.stalls.map(stall => week.today.till(stall)) == [
    cash([10, 10, 4, 4, 3, 1, 1]),
    cash([20, 10, 10, 4, 3]),
    cash([50, 50, 4, 4]),
    cash([10, 4, 4, 3, 3, 1, 1]),
  ]
  expect week.today.satchel() == cash([10])
  expect [baker, florist, cheese, tea].map(party => week.today.books.now.at_bank(party))
    == [25, 13, 9, -7]
}

test "an idle week serves 101 of 148, and ends with ten debts" {
  week = idle_until(:saturday)
  days = week.earlier + [week.today]
  expect days.map(day => day.served_count()) == [7, 12, 13, 20, 23, 26]
  expect days.sum(day => day.visits.size) == 148
  expect days[3].books.now.slate.owed(florist, baker) == 3
  expect days[4].books.dawn.slate.net_owed(baker, florist) == 11

  now = week.today.books.now
  expect now.slate.debts().size == 10 and now.slate.debts().sum(debt => debt.amount) == 65
  expect (week.dawn.worth(baker), now.worth(baker), now.at_bank(baker)) == (26, 161, 99)
}

test "a night passes only after a closing, and never after Saturday's or a single day's" {
  var week = Stint.week(), saturday = idle_until(:saturday), single = single_monday()
  idle(edit single)
  expect not week.go_on() and not saturday.go_on() and not single.go_on()
  expect saturday.is_over() and single.is_over() and not idle_until(:friday).is_over()
}

test "a single Friday has had no nights and is still a Friday, as is a week's after four" {
  (single, week) = (Stint.single(:friday, Day.friday.usual_plan()), idle_until(:friday))
  expect (single.today.books.nights, single.day_after(0), single.day())
    == (0, Day.friday, Day.friday)
  expect (week.today.books.nights, week.day_after(0), week.day()) == (4, Day.monday, Day.friday)
}

// Apart from a payment, which leaves room for them, nothing but loans raises a debt between
// sellers. Nothing but a draw empties the bank. So these hold however the week is played.
test "no week's loans can pass the limit, and the bank opens with just what will be drawn" {
  plans = Day.all[..days_in_week].map(day => day.usual_plan())
  sellers = Stall.all.map(stall => Party.seller(stall))
  for debtor in sellers {
    for creditor in sellers {
      expect plans.sum(plan => plan.dawn.slate.owed(debtor, creditor)) <= 50
    }
  }

  var drawn = cash([])
  for plan in plans[1..] {
    for shopper in 0..24 {
      drawn = drawn.plus(plan.dawn.ledger.cash_of(:shopper(shopper)))
    }
  }

  for (stall, day) in [(Stall.tea, Day.tuesday), (:fish, :wednesday), (:potter, :thursday)] {
    drawn = drawn.plus(plans[Int(day)].dawn.ledger.cash_of(:seller(stall)))
  }

  expect Stint.week().dawn.ledger.cash_of(:bank) == drawn
}

// The baker borrows 13 from the cheesemaker for Tuesday. A single Monday has no night to come.
test "a payment leaves room for the night's loan, which is then made in full" {
  var week = Stint.week(), single = single_monday()
  there: List<Move> = [:step(:cheese), :step(:cheese)]
  back: List<Move> = [:step(:baker), :step(:baker)]
  (borrow, lend) = (Move.swap(Swap { taken: cash([50]) }), Move.swap(Swap { given: cash([50]) }))
  for move in there + [borrow] + back + [lend] + there + [Move.pay_with_iou(:baker)] {
    expect week.play(move) and single.play(move)
  }

  expect single.today.books.now.slate.owed(baker, cheese) == 50
  idle(edit week)
  expect week.go_on() and week.today.books.now.slate.owed(baker, cheese) == 50
  expect week.today.books.now.slate.owed(:runner, cheese) == 13
}

test "on any day, the largest payment between any two sellers just reaches the limit in the week" {
  set_time_limit(120s)
  week = idle_until(:saturday)
  loans = Day.all[..days_in_week].map(day => day.usual_plan().dawn.slate)
  for nights in 0..days_in_week {
    today = week.market_after(nights)
    for payee in today.stalls {
      for signer in today.stalls.filter(stall => stall != payee) {
        (debtor, creditor) = (Party.seller(signer), Party.seller(payee))
        var market = Market(Plan {
          stalls: today.stalls,
          dawn: Holdings {
            ..today.books.dawn,
            slate: slate_of([(:runner, creditor, 50), (debtor, :runner, 50)]),
          },
          visits: [],
          later_loans: today.later_loans,
        })

        while market.runner_at != payee { market.step(payee) }
        expect market.pay_with_iou(signer)
        var debts: List<Int> = [market.books.now.slate.owed(debtor, creditor)]
        for night in loans[nights + 1..] {
          debts.push(debts[debts.size - 1] + night.net_owed(debtor, creditor))
        }

        expect debts.max() == 50
      }
    }
  }
}
