// The runner's stint at the market, which is either a single day or the days of a week so far.
import ./bank { is_fair_banking, open_bank }
import ./books { Holdings, earnings }
import ./day { Day }
import ./market { Market, Plan }
import ./move { Move }
import ./night { new_stalls, pass_night }
import ./people { Party, Stall }
import ./piece { Piece }
import ./slate { Slate }

// Monday to Saturday.
pub const days_in_week = 6

// What the sellers borrow from each other in each night of a week, beginning with Monday's.
const nightly_loans: List<Slate> =
  List.filled_by(days_in_week - 1, night => Day.all[night + 1].usual_plan().dawn.slate)

pub type Stint {
  pub readonly is_week: Bool,
  pub readonly first_day: Day,
  // The money and the debts before the first day opened.
  pub readonly dawn: Holdings,
  // Each of these is as it was at its closing.
  pub readonly earlier: List<Market> = [],
  pub readonly today: Market,
}
  claim @today.books.nights == @earlier.size and @earlier.size < 6
  claim @is_week or @earlier.is_empty()
  claim not @is_week or @first_day == :monday
  // A week's market has the loans of each night that's still to come.
  claim not @is_week or @today.later_loans.size == 5 - @earlier.size
  // The pieces are always those of the first dawn, and no trail loses a hop or has one altered.
  claim @today.books.now.ledger.has_same_pieces(@dawn.ledger)
  claim every method {
    @today.books.now.ledger.keeps_trails(old @today.books.now.ledger)
  }
  claim every method {
    identical(@dawn, old @dawn) and @is_week == old @is_week and @first_day == old @first_day
  }
  // The balances add up to the bank's cash, and the runner has none.
  claim not @is_week or (@today.books.now.is_balanced() and @today.books.now.at_bank(:runner) == 0)
  // However many nights pass, nobody gets richer or poorer except by what they've sold or bought.
  claim every party: Party {
    party == :bank
      or @today.books.dawn.exact_worth(party)
        == @dawn.exact_worth(party) + @earlier.sum(day => earnings(party, day.books.sales))
  }

pub fn Stint.single(day: Day, plan: Plan) -> Stint {
  Stint { is_week: false, first_day: day, dawn: plan.dawn, today: open(Plan { ..plan, nights: 0 }) }
}

pub fn Stint.week() -> Stint {
  monday = Day.monday.usual_plan()
  dawn = open_bank(monday.dawn, later_shares())
  Stint {
    is_week: true,
    first_day: :monday,
    dawn,
    today: open(Plan { ..monday, nights: 0, dawn, later_loans: nightly_loans }),
  }
}

// The first step is taken at once, so that the day opens with its first customer.
fn open(plan: Plan) -> Market {
  var market = Market(plan)
  market.step(market.runner_at)
  market
}

// Every piece that will be drawn from the bank, with the person who'll draw it.
fn later_shares() -> List<Piece> {
  var shares = List<Piece>()
  for nights in 1..days_in_week {
    usual = Day.all[nights].usual_plan()
    opening = new_stalls(Day.all[nights - 1].recipe().stalls, usual.stalls)
    for piece in usual.dawn.ledger.pieces {
      if piece.holder is :shopper(_) or (piece.holder is :seller(stall) and opening.has(stall)) {
        shares.push(piece)
      }
    }
  }

  shares
}

// Which day of the week it is once so many nights have passed.
pub fn Stint.day_after(self, nights: Int) -> Day { Day.all[Int(@first_day) + nights] }

pub fn Stint.day(self) -> Day { @day_after(@earlier.size) }

// The market that opened after so many nights, which may be today's.
pub fn Stint.market_after(self, nights: Int) -> read Market {
  if nights == @earlier.size { @today } else { @earlier[nights] }
}

pub fn Stint.has_more_days(self) -> Bool { @is_week and @earlier.size + 1 < days_in_week }

// Whether the last day's closing bell has rung.
pub fn Stint.is_over(self) -> Bool { @today.is_closed() and not @has_more_days() }

// Returns false, and changes nothing, if the move can't be made.
pub fn Stint.play(edit self, move: Move) -> Bool {
  claim result or identical(self, old self)
  claim identical(@earlier, old @earlier) and @today.holds_overdue_debts(old @today)

  move.play(edit @today)
}

// Passes one night, and opens the next day. Returns false, and changes nothing, if it can't.
pub fn Stint.go_on(edit self) -> Bool {
  claim result == (@is_week and old @today.time >= 60 and old @earlier.size < 5)
  claim result or identical(self, old self)
  claim if result {
    identical(@earlier, old @earlier + [old @today])
      and is_fair_banking(@today.books.dawn, old @today.books.now)
      and @today.time == 1
      and @today.runner_at == :baker
  }

  // Just what the runner owed at closing is overdue.
  claim if result {
    every stall: Stall {
      @today.overdue.has(stall) == ((old @today).books.now.slate.owed(:runner, :seller(stall)) > 0)
    }
  }

  if not @today.is_closed() or not @has_more_days() { return false }
  morning = open(pass_night(@today, @day_after(@earlier.size + 1).usual_plan()))
  @earlier.push(replace(edit @today, morning))
  true
}
