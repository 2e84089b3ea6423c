import random { Rng }
import ./rules/books { Holdings, Sale, Swap }
import ./rules/customer { Visit }
import ./rules/helpers { baker, cash, cheese, florist, ledger_of, slate_of }
import ./rules/market { Plan }
import ./rules/money { Cash, Kind }
import ./rules/people { Stall }
import ./rules/session { Session }
import ./rules/week { Day }

const ada = Party.shopper(0)
const bruno = Party.shopper(1)

fn visit(shopper: Int, stall: Stall, ware: Text, price: Int, arrival: Int) -> Visit {
  Visit { sale: Sale { shopper, stall, price }, ware, arrival, deadline: arrival + 3 }
}

// Three sales fall in step 2: Bruno's loaf and Cleo's butter, and then Ada's tulips, once the
// runner has brought a 3. Later Ada goes on to the baker, and the runner to the cheesemaker.
fn short_day() -> Market {
  ledger = ledger_of([
    (:runner, [3, 1]),
    (baker, [4]),
    (florist, [3]),
    (cheese, [50]),
    (ada, [50, 20]),
    (bruno, [10]),
    (:shopper(2), [4, 3]),
  ])
  var market = Market(Plan {
    stalls: [:baker, :florist, :cheese],
    dawn: Holdings { ledger, slate: slate_of([]) },
    visits: [
      visit(0, :florist, "tulips", 14, 1),
      visit(1, :baker, "a rye loaf", 6, 2),
      visit(2, :cheese, "butter", 7, 2),
      visit(0, :baker, "a currant bun", 3, 9),
    ],
  })

  for _ in 0..2 { market.step(:florist) }
  market.swap(Swap { given: cash([3]) })
  while not market.is_closed() { market.step(:cheese) }
  market
}

fn place_name(place: Place) -> Text {
  if place is :stall(stall) { stall.name } else { "bank" }
}

// The diary of the piece of this value that the party had at dawn.
fn diary_from(party: Party, value: Int) -> List<Text> {
  market = short_day()
  piece = market.books.now.ledger.pieces.first_where(
    piece => piece.first_holder == party and piece.kind.value == value
  ) else panic("they had no {value}")
  diary_of(piece, market).map(entry => "{entry.time} {place_name(entry.place)}: {entry.text}")
}

test "sales in the same step, or at the same stall, each name their own ware" {
  expect diary_from(bruno, 10)[1] == "2 baker: Bruno pays it to the baker for a rye loaf."
  expect diary_from(:shopper(2), 4)[1] == "2 cheese: Cleo pays it to the cheesemaker for butter."
  expect diary_from(:runner, 3)[1..] == [
    "2 florist: You give it to the florist in a swap.",
    "2 florist: The florist gives it to Ada as change for tulips.",
    "9 baker: Ada pays it to the baker for a currant bun.",
    "60 baker: It ends the day in the baker's till.",
  ]
}

test "a shopper's piece ends the day at the last stall that they went to" {
  expect diary_from(florist, 3) == [
    "0 florist: It starts the day in the florist's till.",
    "2 florist: The florist gives it to Ada as change for tulips.",
    "60 baker: It ends the day in Ada's purse.",
  ]
}

test "a piece that never changed hands ends the day wherever its holder does" {
  expect diary_from(cheese, 50)[1..] == ["60 cheese: It ends the day in the cheesemaker's till."]
  expect diary_from(ada, 50)[1..] == ["60 baker: It ends the day in Ada's purse."]
  expect diary_from(:runner, 1)[1..] == ["60 cheese: It ends the day in your satchel."]
}

test "the runner's pieces start the day at the baker's, as the runner does" {
  expect diary_from(:runner, 1)[0] == "0 baker: It starts the day in your satchel."
  expect diary_from(:runner, 3)[0] == "0 baker: It starts the day in your satchel."
}

test "the busiest pieces come first, and then the largest" {
  pieces = short_day().books.now.ledger.pieces
  expect busiest_first(pieces, true).map(serial => title_of(pieces[serial], serial))
    == ["Heron No. 007", "Owl No. 008", "Swan No. 005", "Swan No. 006"]
  expect busiest_first(pieces, false) == [0, 2, 8, 3, 9, 1]
}

// Something that happened to a piece of this value.
data Line { time: Int, place: Text, text: Text, value: Int }
Line is Ordered

fn lines_for(pieces: Cash, time: Int, place: Place, text: Str) -> List<Line> {
  pieces.pieces().map(kind => Line { time, place: place_name(place), text, value: kind.value })
}

fn handful_of(pile: Cash, edit rng: Rng) -> Cash {
  var kinds = List<Kind>()
  for kind in pile.pieces() {
    if rng.chance(0.3) { kinds.push(kind) }
  }

  Cash.of(kinds)
}

test "between them, the diaries tell of every piece in every swap and sale" (day: Day, seed: Int) {
  var market = Session { day, seed }.replay().today, rng = random.new(seed), seen = List<Line>()
  while not market.is_closed() {
    (time, stall) = (market.time, market.runner_at)
    given = handful_of(market.satchel(), edit rng)
    taken = handful_of(market.till(stall), edit rng)
    if market.refusal(Swap { given, taken }) is none {
      market.swap(Swap { given, taken })
      seller = name_of(:seller(stall))
      seen += lines_for(given, time, :stall(stall), "You give it to {seller} in a swap.")
      seen += lines_for(taken, time, :stall(stall), "You take it from {seller} in a swap.")
    }

    market.step(market.stalls[rng.below(market.stalls.size)])
  }

  for customer in market.customers {
    :served(time, change) = customer.outcome else continue
    (sale, ware) = (customer.visit.sale, customer.visit.ware)
    (shopper, seller) = (name_of(:shopper(sale.shopper)), name_of(:seller(sale.stall)))
    paid = "{shopper} pays it to {seller} for {ware}."
    changed = "{capitalized(seller)} gives it to {shopper} as change for {ware}."
    seen += lines_for(customer.offered, time, :stall(sale.stall), paid)
    seen += lines_for(change, time, :stall(sale.stall), changed)
  }

  var written = List<Line>()
  for piece in market.books.now.ledger.pieces {
    diary = diary_of(piece, market)
    expect diary == diary.sorted_by(entry => entry.time)
    for entry in diary[1..diary.size - 1] {
      written += lines_for(Cash.of([piece.kind]), entry.time, entry.place, entry.text)
    }
  }

  expect written.sorted() == seen.sorted()
}
