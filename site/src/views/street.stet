// The street, with every till open to view.
import viewport
import ../art/currency { Face }
import ../art/figures { Figure }
import ../art/stalls { Booth, ShutBooth }
import ../art/town { Town, center_at, center_of, street_width, view_box }
import ../rules/money { Cash, Kind }
import ../rules/people { Place, Stall }
import ../state/game
import ../state/walking
import ../words { spelled_out, trade_of }
import ./customers { Customers }

pub view Street() {
  // A walk leaves the page where it is, since the player may be working at the counter.
  task keep_street_in_view {
    restart on game.start_count, viewport.width

    await next_draw()
    Window.scroll_into_view("street")
  }

  task keep_runner_in_view {
    restart on game.market.runner_at, game.start_count, viewport.width

    await next_draw()
    scroll_to(:stall(game.market.runner_at))
  }

  <div class="street" id="street">
    <svg
      viewBox={view_box}
      preserveAspectRatio="xMidYMax meet"
      role="group"
      aria-label="The street"
    >
      <Town time={game.market.time}/>
      for stall in Stall.all {
        <g transform="translate({center_of(stall)} 0)">
          if game.market.stalls.has(stall) { <Pitch stall={stall}/> } else { <ShutBooth/> }
        </g>
      }
      <Customers/>
      <g
        class="runner"
        class.walking={walking.walk_to.running}
        style.transform="translate({center_of(game.market.runner_at) - 74}px, 390px)"
      >
        <g class="stride"><Figure party={:runner}/></g>
        <text class="name-tag" y="-87">"You"</text>
      </g>
    </svg>
  </div>
}

// The street only scrolls when it's at its narrowest, which street.css sets.
const narrowest_street = 920

pub fn scroll_to(place: Place) {
  (window_width, _) = Window.size()
  Window.scroll("street", center_at(place) * narrowest_street / street_width - window_width / 2, 0)
}

view Pitch(stall: Stall) {
  live till = game.market.till(stall)
  live is_stuck = game.waiting.any(customer => customer.stall() == stall)

  <g
    class="pitch"
    id="pitch-{stall.name}"
    role="button"
    tabindex="0"
    aria-label="Go to the {trade_of(stall)}"
    aria-current={game.market.runner_at == stall}
    on.click={walking.walk_to(stall)}
    on.keydown.enter={walking.walk_to(stall)}
    on.keydown.space.prevent={walking.walk_to(stall)}
  >
    <desc>"The {trade_of(stall)} has {spelled_out(@till)}."</desc>
    <rect class="spotlight" x="-104" y="58" width="208" height="338" rx="14"/>
    <Booth stall={stall} mood={if @is_stuck { :worried } else { :glad }}/>
    <Till cash={@till}/>
  </g>
}

// The coins are on the upper shelf and the bills on the lower, each always in the same place.
view Till(cash: Cash) {
  for kind in Kind.all {
    count = cash.count(kind)
    <g transform="translate({Int(kind) % 3 * 57 - 58} {if kind.is_bill { 263 } else { 230 }})">
      if count == 0 {
        <g opacity="0.13"><Face kind={kind}/></g>
      } else {
        <g class="pile" key={count}>
          <Face kind={kind}/>
          if count > 1 {
            <text
              class="pile-count"
              x={if kind.is_bill { 8 } else { 13 }}
              y={if kind.is_bill { -8 } else { -2 }}
            >
              "×{count}"
            </text>
          }
        </g>
      }
    </g>
  }
}
