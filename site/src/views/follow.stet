// Choosing a piece to follow, and reading its diary.
import browser
import icons { Icon }
import ../art/currency { Token }
import ../diary { Entry, busiest_first, title_of }
import ../rules/piece { Piece }
import ../state/game

pub view Drawer(pieces: [Piece], chosen: Int, on.choose: Int) {
  var has_more_below = false

  // The drawer's foot is watched against the window and all that's above it, so it's only outside
  // that when it's below.
  fn watch(foot: HTMLElement) {
    IntersectionObserver(
      entries => for entry in entries { @has_more_below = not entry.is_intersecting },
      root: document,
      root_margin: "1000000px 0px 0px",
    ).observe(foot)
  }

  <p class="aside">
    "Here's every bill and coin "
    if game.stint.is_week { "that has been outside the bank" } else { "in town" }
    ", and how often each changed hands. Pick one."
  </p>
  <div class="compartments">
    for i, are_bills in [true, false] key i {
      serials = busiest_first(pieces, are_bills)
      <h3>"{serials.size} {if are_bills { "bills" } else { "coins" }}"</h3>
      <div class="drawer" role="group" aria-label={if are_bills { "Bills" } else { "Coins" }}>
        for serial in serials {
          piece = pieces[serial]
          <button
            class="plain"
            aria-label={title_of(piece, serial)}
            aria-description={summary_of(piece)}
            aria-pressed={serial == chosen}
            on.click={on.choose(serial)}
          >
            <Token kind={piece.kind}/>
            <span class="hops">"{piece.hops.size}"</span>
          </button>
        }
      </div>
    }
  </div>
  <div on.mount={watch(element)}></div>
  if @has_more_below {
    <p class="more-below" aria-hidden="true">
      "Scroll down for more"<Icon name={icons.arrow_down}/>
    </p>
  }
}

fn summary_of(piece: Piece) -> Text {
  travels = match piece.hops.size {
    0 => "never changed hands"
    1 => "changed hands once"
    else => "changed hands {piece.hops.size} times"
  }

  "Worth {piece.kind.value.with_noun("quill", "quills")}, and {travels}."
}

pub view Diary(piece: Piece, serial: Int, diary: [Entry], shown: Int, on.show: Int) {
  <section
    class="panel diary"
    class.of-week={game.stint.is_week}
    aria-label="The piece's {if game.stint.is_week { "week" } else { "day" }}"
  >
    <header>
      <Token kind={piece.kind}/>
      <div><h2>{title_of(piece, serial)}</h2><p class="aside">{summary_of(piece)}</p></div>
    </header>
    <ol>
      for i, entry in diary key i {
        <li>
          <button class="plain" aria-current={i == shown} on.click={on.show(i)}>
            <span class="ordinal">"{i + 1}"</span>
            <span class="when">
              if game.stint.is_week { <b>"{game.stint.day_after(entry.nights).title} "</b> }
              {entry.when}
            </span>
            <span class="what">{entry.text}</span>
          </button>
        </li>
      }
    </ol>
  </section>
}
