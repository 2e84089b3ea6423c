// Dealing out a day from a seed: who comes when, and where all the money starts.
import random { Rng }
import ./books { Holdings, Sale }
import ./change { make_change }
import ./customer { Visit }
import ./ledger { Ledger }
import ./market { Plan }
import ./money { Cash, Kind }
import ./people { Party, Stall }
import ./piece { Piece }
import ./slate { Slate }
import ./wares { wares_at }

pub const shopper_count = 24

// The evening's shoppers pay in coins. Without those, there would seldom be enough small change
// left to clear the slate.
const evening = 40
const last_arrival = 51

// `patience` is the fewest steps that anyone will wait. `debts` is how many the sellers begin with.
pub data Recipe { stalls: List<Stall>, visits: Int, patience: Int, debts: Int, satchel: List<Kind> }

pub fn plan_day(recipe: Recipe, seed: Int) -> Plan {
  var rng = random.new(seed)
  visits = plan_visits(recipe, edit rng)
  var pieces = mint(recipe.satchel, :runner)
  for stall in recipe.stalls {
    pieces.append(mint(opening_till(stall, edit rng), :seller(stall)))
  }

  for shopper in 0..shopper_count {
    errands = visits.filter(visit => visit.sale.shopper == shopper)
    pieces.append(mint(opening_purse(errands, edit rng), :shopper(shopper)))
  }

  rng.shuffle(edit pieces)
  dawn = Holdings { ledger: Ledger(pieces), slate: opening_slate(recipe, edit rng) }
  Plan { stalls: recipe.stalls, dawn, visits }
}

fn mint(kinds: [Kind], holder: Party) -> List<Piece> { kinds.map(kind => Piece(kind, holder)) }

// A stall has one customer at a time, and a shopper is at one stall at a time. There are fewer
// shoppers than visits, so the change from one stall gets spent at another.
fn plan_visits(recipe: Recipe, edit rng: Rng) -> List<Visit> {
  shoppers = List.filled_by(min(recipe.visits * 3 / 4, shopper_count), shopper => shopper)
  var visits = List<Visit>()
  for i in 0..recipe.visits {
    arrival = 1 + i * last_arrival / recipe.visits
    busy = visits.filter(visit => visit.deadline + 1 >= arrival).map(visit => visit.sale)
    free_stalls = recipe.stalls.filter(stall => busy.all(sale => sale.stall != stall))
    free_shoppers = shoppers.filter(shopper => busy.all(sale => sale.shopper != shopper))
    stall = rng.choice(free_stalls) else continue
    shopper = rng.choice(free_shoppers) else continue
    (ware, price) = rng.choice(wares_at(stall)) else panic("every stall sells something")
    deadline = arrival + recipe.patience + rng.below(3)
    visits.push(Visit { sale: Sale { shopper, stall, price }, ware, arrival, deadline })
  }

  visits
}

// Coins collect where things are cheap, and drain away from everywhere else.
fn is_cheap(stall: Stall) -> Bool { stall is :baker | :tea }

fn opening_till(stall: Stall, edit rng: Rng) -> List<Kind> {
  coin = [Kind.wren, :finch, :robin][rng.below(3)]
  if is_cheap(stall) { return [:owl, :robin, :finch, :finch, :wren, :wren, coin] }
  [if rng.chance(0.5) { :swan } else { :owl }, :heron, :owl, coin]
}

fn opening_purse(errands: [Visit], edit rng: Rng) -> List<Kind> {
  var purse = List<Kind>(), unfunded = 0
  for visit in errands {
    sale = visit.sale
    if visit.arrival >= evening or rng.chance(if is_cheap(sale.stall) { 0.85 } else { 0.1 }) {
      purse.append(in_coins(sale.price))
    } else {
      unfunded += sale.price
    }
  }

  while unfunded > 0 {
    bill = Kind.all.first_where(kind => kind.is_bill and kind.value >= unfunded) else Kind.swan
    purse.push(bill)
    unfunded -= bill.value
  }

  purse
}

fn in_coins(amount: Int) -> List<Kind> {
  plenty = Cash { counts: [amount, amount, amount, 0, 0, 0] }
  (make_change(plenty, amount) else panic("enough 1s make any amount")).pieces()
}

// The debts run in a chain from seller to seller, which is a circle if it takes in every stall.
fn opening_slate(recipe: Recipe, edit rng: Rng) -> Slate {
  order = rng.sample(recipe.stalls, recipe.stalls.size)
  var slate = Slate()
  for i in 0..recipe.debts {
    amount = [3, 4, 7, 10, 10, 13, 14, 20][rng.below(8)]
    slate.chalk_up(:seller(order[i]), :seller(order[(i + 1) % order.size]), amount)
  }

  slate
}
