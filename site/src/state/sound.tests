import test_tabs { open_tab }
import ../rules/books { Swap }
import ../rules/helpers { cash, idle_steps, whole_day }
import ../rules/session { Session }

// What's heard at each of these moves on a Monday.
fn cues_of(moves: [Move]) -> List<Cue?> {
  var market = Session { day: :monday, seed: 33 }.replay().today, cues = List<Cue?>()
  for move in moves {
    before = copy market
    expect move.play(edit market)
    cues.push(cue_for(move, before, market))
  }

  cues
}

test "a swap clinks unless it makes a sale, and a payment wipes" {
  moves: List<Move> = [
    :swap(Swap { taken: cash([3]) }),
    :step(:florist),
    :swap(Swap { given: cash([3]) }),
    :step(:baker),
    :pay_with_iou(:florist),
  ]
  expect cues_of(moves) == [some(Cue.clink), none, some(Cue.sale), none, some(Cue.wipe)]
}

test "waiting brings a call and then a walkout, and ends with the closing bell" {
  cues = cues_of(idle_steps(whole_day))
  expect cues[8] == :call and cues[9] == :walkout and cues.last() == some(some(Cue.closing_bell))
}

test "muting is remembered" with test_tabs {
  tab = open_tab("/")
  tab.click("Mute")
  tab.reload()
  expect tab.is_visible("Unmute")
}
