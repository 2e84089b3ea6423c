import random { Rng }
import ./rules/books { Holdings, Sale, Swap }
import ./rules/customer { Visit }
import ./rules/day { Day }
import ./rules/helpers { baker, cash, cheese, florist, idle_until, ledger_of, slate_of }
import ./rules/market { Plan }
import ./rules/money { Cash, Kind }
import ./rules/people { Stall }
import ./rules/session { Session }

const ada = Party.shopper(0)
const bruno = Party.shopper(1)

fn visit(shopper: Int, stall: Stall, ware: Text, price: Int, arrival: Int) -> Visit {
  Visit { sale: Sale { shopper, stall, price }, ware, arrival, deadline: arrival + 3 }
}

// Three sales fall in step 2: Bruno's loaf and Cleo's butter, and then Ada's tulips, once the
// runner has brought a 3. Later Ada goes on to the baker, and the runner to the cheesemaker.
fn short_day() -> Stint {
  ledger = ledger_of([
    (:runner, [3, 1]),
    (baker, [4]),
    (florist, [3]),
    (cheese, [50]),
    (ada, [50, 20]),
    (bruno, [10]),
    (:shopper(2), [4, 3]),
  ])
  var stint = Stint.single(:monday, Plan {
    stalls: [:baker, :florist, :cheese],
    dawn: Holdings { ledger, slate: slate_of([]) },
    visits: [
      visit(0, :florist, "tulips", 14, 1),
      visit(1, :baker, "a rye loaf", 6, 2),
      visit(2, :cheese, "butter", 7, 2),
      visit(0, :baker, "a currant bun", 3, 9),
    ],
  })

  expect stint.play(:step(:florist)) and stint.play(:swap(Swap { given: cash([3]) }))
  while stint.play(:step(:cheese)) {}
  stint
}

fn place_name(place: Place) -> Text {
  if place is :stall(stall) { stall.name } else { "bank" }
}

// The diary of the piece of this value that the party had at dawn.
fn diary_from(party: Party, value: Int) -> List<Text> {
  stint = short_day()
  piece = stint.today.books.now.ledger.pieces.first_where(
    piece => piece.first_holder == party and piece.kind.value == value
  ) else panic("they had no {value}")
  diary_of(piece, stint).map(entry => "{entry.time} {place_name(entry.place)}: {entry.text}")
}

test "sales in the same step, or at the same stall, each name their own ware" {
  expect diary_from(bruno, 10)[1] == "2 baker: Bruno pays it to the baker for a rye loaf."
  expect diary_from(:shopper(2), 4)[1] == "2 cheese: Cleo pays it to the cheesemaker for butter."
  expect diary_from(:runner, 3)[1..] == [
    "2 florist: You give it to the florist in a swap.",
    "2 florist: The florist gives it to Ada as change for tulips.",
    "9 baker: Ada pays it to the baker for a currant bun.",
    "60 baker: It ends the day in the baker's till.",
  ]
}

test "a shopper's piece ends the day at the last stall that they went to" {
  expect diary_from(florist, 3) == [
    "0 florist: It starts the day in the florist's till.",
    "2 florist: The florist gives it to Ada as change for tulips.",
    "60 baker: It ends the day in Ada's purse.",
  ]
}

test "a piece that never changed hands ends the day wherever its holder does" {
  expect diary_from(cheese, 50)[1..] == ["60 cheese: It ends the day in the cheesemaker's till."]
  expect diary_from(ada, 50)[1..] == ["60 baker: It ends the day in Ada's purse."]
  expect diary_from(:runner, 1)[1..] == ["60 cheese: It ends the day in your satchel."]
}

test "the runner's pieces start the day at the baker's, as the runner does" {
  expect diary_from(:runner, 1)[0] == "0 baker: It starts the day in your satchel."
  expect diary_from(:runner, 3)[0] == "0 baker: It starts the day in your satchel."
}

test "the busiest pieces come first, and then the largest" {
  pieces = short_day().today.books.now.ledger.pieces
  expect busiest_first(pieces, true).map(serial => title_of(pieces[serial], serial))
    == ["Heron No. 007", "Owl No. 008", "Swan No. 005", "Swan No. 006"]
  expect busiest_first(pieces, false) == [0, 2, 8, 3, 9, 1]
}

// Something that happened to a piece of this value.
data Line { time: Int, place: Text, text: Text, value: Int }
Line is Ordered

fn lines_for(pieces: Cash, time: Int, place: Place, text: Str) -> List<Line> {
  pieces.pieces().map(kind => Line { time, place: place_name(place), text, value: kind.value })
}

fn handful_of(pile: Cash, edit rng: Rng) -> Cash {
  var kinds = List<Kind>()
  for kind in pile.pieces() {
    if rng.chance(0.3) { kinds.push(kind) }
  }

  Cash.of(kinds)
}

// Plays the rest of today at random, and returns what was seen to happen in its swaps and sales.
fn play_day(edit stint: Stint, edit rng: Rng) -> List<Line> {
  var seen = List<Line>()
  while not stint.today.is_closed() {
    (time, stall) = (stint.today.time, stint.today.runner_at)
    given = handful_of(stint.today.satchel(), edit rng)
    taken = handful_of(stint.today.till(stall), edit rng)
    if stint.play(:swap(Swap { given, taken })) {
      seller = name_of(:seller(stall))
      seen += lines_for(given, time, :stall(stall), "You give it to {seller} in a swap.")
      seen += lines_for(taken, time, :stall(stall), "You take it from {seller} in a swap.")
    }

    expect stint.play(:step(stint.today.stalls[rng.below(stint.today.stalls.size)]))
  }

  for customer in stint.today.customers {
    :served(time, change) = customer.outcome else continue
    (sale, ware) = (customer.visit.sale, customer.visit.ware)
    (shopper, seller) = (name_of(:shopper(sale.shopper)), name_of(:seller(sale.stall)))
    paid = "{shopper} pays it to {seller} for {ware}."
    changed = "{capitalized(seller)} gives it to {shopper} as change for {ware}."
    seen += lines_for(customer.offered, time, :stall(sale.stall), paid)
    seen += lines_for(change, time, :stall(sale.stall), changed)
  }

  seen
}

// What all the diaries say happened on the day after so many nights, between their first entries
// and their last.
fn written_after(nights: Int, stint: Stint) -> List<Line> {
  var written = List<Line>()
  for piece in stint.today.books.now.ledger.pieces {
    diary = diary_of(piece, stint)
    expect diary == diary.sorted_by(entry => (entry.nights, entry.time))
    for entry in diary[1..diary.size - 1].filter(entry => entry.nights == nights) {
      written += lines_for(Cash.of([piece.kind]), entry.time, entry.place, entry.text)
    }
  }

  written
}

test "between them, the diaries tell of every piece in every swap and sale" (day: Day, seed: Int) {
  var stint = Session { day, seed }.replay(), rng = random.new(seed)
  seen = play_day(edit stint, edit rng)
  expect written_after(0, stint).sorted() == seen.sorted()
}

test "a week's diaries tell of every swap, sale and trip to the bank, each on its own day" {
  var week = Stint.week(), rng = random.new(each(0..4)), seen = List<List<Line>>()
  seen.push(play_day(edit week, edit rng))
  while week.go_on() {
    (yesterday, usual) = (week.earlier[seen.size - 1], Day.all[seen.size].usual_plan())
    var drawn = List<Line>()
    for party in List.filled_by(24, n => Party.shopper(n))
        + usual.stalls.map(stall => Party.seller(stall)) {
      who = capitalized(name_of(party))
      kept = Cash { counts: [if party is :seller(_) { 2 } else { 0 }; 6] }
      seen[seen.size - 1] += lines_for(
        yesterday.books.cash_of(party).without(kept),
        60,
        :bank,
        "{who} banks it.",
      )
      if party is :seller(stall) and yesterday.stalls.has(stall) { continue }
      drawn += lines_for(
        usual.dawn.ledger.cash_of(party),
        0,
        :bank,
        "{who} draws it from the bank.",
      )
    }

    seen.push(drawn + play_day(edit week, edit rng))
  }

  expect seen.size == 6
  for nights, lines in seen {
    expect written_after(nights, week).sorted() == lines.sorted()
  }
}

test "a piece that a shopper never spent on Monday starts at their stall, and not at the bank" {
  week = idle_until(:tuesday)
  unspent = week.today.books.now.ledger.pieces.filter(
    piece => piece.first_holder is :shopper(_) and piece.hops[0].to == :bank
  )
  expect not unspent.is_empty() and unspent.all(piece => diary_of(piece, week)[0].place != :bank)
}
