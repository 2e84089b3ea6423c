import json
import test_tabs { BrowserTab, css }
import ../page_helpers { open_saved }
import ../rules/advice { advise }
import ../rules/helpers { move_for }
import ../rules/session { Session }
import ../rules/week { Day }

with test_tabs

fn played_by_the_hints(day: Day, seed: Int) -> Session {
  var session = Session { day, seed }, market = session.replay().today
  while not market.is_closed() {
    move = move_for(advise(market), market)
    expect move.play(edit market)
    session.moves.push(move)
  }

  session
}

fn hidden_piece_count(tab: BrowserTab) -> Int {
  panel = tab.bounding_box(css(`[role="tabpanel"]`))
  tab.bounding_boxes(css(".drawer button")).count(piece => {
    piece.y + piece.height > panel.y + panel.height + 0.5
      or piece.x + piece.width > panel.x + panel.width + 0.5
  })
}

test "Friday's drawer says that it has coins, hides none, and the last can be followed" {
  set_time_limit(120s)
  tab = open_saved(json.encode(played_by_the_hints(:friday, 427)))
  for (width, height) in [(1280, 800), (390, 800)] {
    tab.resize(width, height)
    expect hidden_piece_count(tab) == 0
    expect tab.bounding_box(css(".drawer:last-child button:first-child")).y
      <= tab.bounding_box("Owl No. 070").y
    expect tab.texts(css(".topics h3")) == ["25 bills", "56 coins"]
    tab.click("Owl No. 070")
    sign = tab.bounding_box(css(".more-below"))
    expect sign.y + sign.height == F64(height)
    last_coin = css(".drawer:last-child button:last-child")
    tab.click(last_coin)
    expect tab.texts(css(".diary h2")) == [tab.name_of(last_coin)]
    expect tab.texts(css(".followed .face-value")) == ["3"]
    expect tab.bounding_box(css(".replay")).y >= 0.0
    expect not tab.bounding_box(css(".more-below")).overlaps(tab.bounding_box(last_coin))
    tab.scroll_by(css(".replay"), 0.0, -2000.0)
  }
}

test "on any day and any screen, the drawer counts the bills and the coins, and cuts off none" {
  set_time_limit(240s)
  day = Day.all[each(0..7)]
  session = played_by_the_hints(day, day.seed else 330_359_800)
  pieces = session.replay().today.books.dawn.ledger.pieces
  bills = pieces.count(piece => piece.kind.value >= 10)
  tab = open_saved(json.encode(session))
  for (width, height) in [(1280, 800), (1366, 650), (820, 1100), (390, 660), (320, 560)] {
    tab.resize(width, height)
    expect hidden_piece_count(tab) == 0 and tab.count(css(".drawer button")) == pieces.size
    expect tab.texts(css(".topics h3")) == ["{bills} bills", "{pieces.size - bills} coins"]
  }
}
