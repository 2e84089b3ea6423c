// One piece's day or week, told from its trail.
import ./rules/market { Market, closing_time, opening_stall }
import ./rules/people { Party, Place }
import ./rules/piece { Hop, Occasion, Piece }
import ./rules/stint { Stint }
import ./words { capitalized, clock, name_of }

// Who has the piece after something has happened to it, and where they're standing. `when` is the
// time of day in words.
pub data Entry { nights: Int, time: Int, when: Text, holder: Party, place: Place, text: Text }

pub fn diary_of(piece: Piece, stint: Stint) -> List<Entry> {
  // There's an entry for dawn, one for each hop in turn, and one for closing.
  claim result.size == piece.hops.size + 2
  claim result[0].holder == piece.first_holder and result.last()?.holder == piece.holder
  claim every i, hop in piece.hops {
    entry = result[i + 1]
    entry.holder == hop.to
      and entry.nights == hop.occasion.nights
      and entry.time == hop.occasion.time
      and entry.place == hop.occasion.place
  }

  (first, last, nights) = (piece.first_holder, piece.holder, stint.today.books.nights)
  opening = Entry {
    nights: 0,
    time: 0,
    when: clock(0),
    holder: first,
    place: first_seen(piece, stint.market_after(0)),
    text: "It starts {day_in_words(0, stint)} in {pocket_of(first)}.",
  }

  hops = piece.hops.map(hop => {
    Entry {
      nights: hop.occasion.nights,
      time: hop.occasion.time,
      when: time_of_day(hop.occasion),
      holder: hop.to,
      place: hop.occasion.place,
      text: told(hop, stint.market_after(hop.occasion.nights)),
    }
  })

  closing = Entry {
    nights,
    time: closing_time,
    when: clock(closing_time),
    holder: last,
    place: whereabouts(last, stint.today),
    text: "It ends {day_in_words(nights, stint)} in {pocket_of(last)}.",
  }

  [opening] + hops + [closing]
}

fn day_in_words(nights: Int, stint: Stint) -> Text {
  if stint.is_week { stint.day_after(nights).title } else { "the day" }
}

fn time_of_day(occasion: Occasion) -> Text {
  match occasion.reason {
    :deposit => "night"
    :withdrawal => "morning"
    :payment | :change | :swap => clock(occasion.time)
  }
}

// A shopper isn't in the street at dawn, so their piece starts at a stall that they'll bring it to.
fn first_seen(piece: Piece, first_day: Market) -> Place {
  if piece.first_holder == :runner { return :stall(opening_stall) }
  if piece.hops.first()?.occasion.place is some(:stall(stall)) { return :stall(stall) }
  whereabouts(piece.first_holder, first_day)
}

// Where someone was last seen.
fn whereabouts(party: Party, market: Market) -> Place {
  match party {
    :runner => :stall(market.runner_at)
    :seller(stall) => :stall(stall)
    :shopper(number) => {
      visit = market.visits.last_where(visit => visit.sale.shopper == number)
        else panic("only shoppers with errands have money")
      :stall(visit.sale.stall)
    }
    :bank => :bank
  }
}

fn pocket_of(party: Party) -> Text {
  match party {
    :runner => "your satchel"
    :seller(_) => "{name_of(party)}'s till"
    :shopper(_) => "{name_of(party)}'s purse"
    :bank => "the bank"
  }
}

fn told(hop: Hop, market: Market) -> Text {
  (from, to) = (name_of(hop.from), name_of(hop.to))
  match hop.occasion.reason {
    :payment => "{capitalized(from)} pays it to {to} for {ware_sold(hop, market)}."
    :change => "{capitalized(from)} gives it to {to} as change for {ware_sold(hop, market)}."
    :swap if hop.to == :runner => "You take it from {from} in a swap."
    :swap => "You give it to {to} in a swap."
    :deposit => "{capitalized(from)} banks it."
    :withdrawal => "{capitalized(to)} draws it from the bank."
  }
}

fn ware_sold(hop: Hop, market: Market) -> Text {
  customer = market.customers.first_where(customer => {
    hop.occasion.place == :stall(customer.stall())
      and customer.outcome is :served(time, _)
      and time == hop.occasion.time
  }) else panic("every payment is part of a sale")

  customer.visit.ware
}

// The serial numbers of the bills, or of the coins, from the one that changed hands most often.
// It leaves out those that have never left the bank.
pub fn busiest_first(pieces: [Piece], are_bills: Bool) -> List<Int> {
  List
    .filled_by(pieces.size, serial => Int(serial))
    .filter(serial => pieces[serial].kind.is_bill == are_bills)
    .filter(serial => pieces[serial].holder != :bank or not pieces[serial].hops.is_empty())
    .sorted_by(serial => (-pieces[serial].hops.size, -pieces[serial].kind.value))
}

pub fn title_of(piece: Piece, serial: Int) -> Text {
  "{capitalized(piece.kind.name)} No. {(serial + 1).zero_pad(3)}"
}
