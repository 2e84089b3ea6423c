// A save is only a day, a seed and moves, so a change to how a day is dealt spoils its saves. If a
// test here fails, put the deal back as it was, and don't paste in the new fingerprint.
import codec
import json
import sha256
import test_tabs { css, wait }
import ./page_helpers { open_muted, start_day, tallies, wait_until_closing }
import ./rules/day { Day }
import ./rules/session { Session }
import ./words { debt_in_words, name_of, trade_of }

// Who comes when, for what and for how long, who has each piece at dawn, and who owes what.
fn deal_in_words(day: Day, seed: Int) -> Text {
  market = Session { day, seed }.replay().today
  var words = "{market.stalls.map(stall => Text(trade_of(stall))).join(", ")}\n"
  for visit in market.visits {
    sale = visit.sale
    words.add("{name_of(:shopper(sale.shopper))} is at the {trade_of(sale.stall)}'s ")
    words.add("from {visit.arrival} to {visit.deadline}, for {visit.ware} at {sale.price}.\n")
  }

  for piece in market.books.dawn.ledger.pieces {
    words.add("{piece.kind.value} with {name_of(piece.holder)}\n")
  }

  words + market.books.dawn.slate.debts().map(debt_in_words).join("\n")
}

fn fingerprint(words: Str) -> Text { codec.hex(sha256.sha256(words)[..8]) }

const fixed_deals: List<(Day, Int, Text)> = [
  (:monday, 33, "9c800c4468a04165"),
  (:tuesday, 236, "6872c3bb5017c542"),
  (:wednesday, 424, "ac4976d9528f7d1c"),
  (:thursday, 141, "47dac790d09c8011"),
  (:friday, 427, "c11d60fda9a0ba73"),
  (:saturday, 319, "bee6da45d20eff93"),
]

test "Monday to Saturday are dealt as they always have been" {
  (day, seed, expected) = fixed_deals[each(0..6)]
  expect fingerprint(deal_in_words(day, seed)) == expected
}

// The seeds are spread over all that a Sunday can have, and are enough to meet the rarer purses.
test "Sundays are dealt as they always have been" {
  set_time_limit(120s)
  deals = List.filled_by(500, i => deal_in_words(:sunday, i * 2_000_003))
  expect fingerprint(deals.join("\n")) == "d10d5848bb56e914"
}

test "the calendar starts Monday to Saturday from the seeds that they've always had"
    with test_tabs {
  set_time_limit(120s)
  tab = open_muted()
  for (day, seed, _) in fixed_deals {
    start_day(tab, day.title)
    expect tab.stored(:local, "session") == json.encode(Session { day, seed })
  }
}

test "a Thursday spent at the baker's has 15 served, and 12 who give up" with test_tabs {
  set_time_limit(120s)
  tab = open_muted()
  start_day(tab, "Thursday")
  wait_until_closing(tab)
  expect tallies(tab) == ["6:00 pm", "0", "15", "12"]
}
