// The street, with every till open to view.
import viewport
import ../art/currency { Face }
import ../art/figures { Figure }
import ../art/stalls { Booth }
import ../art/town { center_of }
import ../rules/money { Cash, Kind }
import ../rules/people { Stall }
import ../state/game
import ../state/walking
import ../words { spelled_out, trade_of }
import ./customers { Customers }
import ./street_frame { StreetFrame }

pub view Street() {
  // A walk leaves the page where it is, since the player may be working at the counter.
  task keep_street_in_view {
    restart on game.start_count, viewport.width

    await next_draw()
    street_frame.scroll_into_view()
  }

  task keep_runner_in_view {
    restart on game.market.runner_at, game.start_count, viewport.width

    await next_draw()
    street_frame.scroll_to(:stall(game.market.runner_at))
  }

  <StreetFrame
    role="group"
    label="The street"
    time={game.market.time}
    open_stalls={game.market.stalls}
  >
    view booth(stall) { <Pitch stall={stall}/> }
    <Customers/>
    <g
      class="runner"
      class.walking={walking.walk_to.running}
      style.transform="translate({center_of(game.market.runner_at) - 74}px, 390px)"
    >
      <g class="stride"><Figure party={:runner}/></g>
      <text class="name-tag" y="-87">"You"</text>
    </g>
  </StreetFrame>
}

view Pitch(stall: Stall) {
  live till = game.market.till(stall)
  live is_stuck = game.waiting.any(customer => customer.stall() == stall)

  <g
    class="pitch"
    id="pitch-{stall.name}"
    role="button"
    tabindex="0"
    aria-label="Go to the {trade_of(stall)}"
    aria-current={game.market.runner_at == stall}
    on.click={walking.walk_to(stall)}
    on.keydown.enter={walking.walk_to(stall)}
    on.keydown.space.prevent={walking.walk_to(stall)}
  >
    <desc>"The {trade_of(stall)} has {spelled_out(@till)}."</desc>
    <rect class="spotlight" x="-104" y="58" width="208" height="338" rx="14"/>
    <Booth stall={stall} mood={if @is_stuck { :worried } else { :glad }}/>
    <Till cash={@till}/>
  </g>
}

// The coins are on the upper shelf and the bills on the lower, each always in the same place.
view Till(cash: Cash) {
  for kind in Kind.all {
    count = cash.count(kind)
    <g transform="translate({Int(kind) % 3 * 57 - 58} {if kind.is_bill { 263 } else { 230 }})">
      if count == 0 {
        <g opacity="0.13"><Face kind={kind}/></g>
      } else {
        <g class="pile" key={count}>
          <Face kind={kind}/>
          if count > 1 {
            <text
              class="pile-count"
              x={if kind.is_bill { 8 } else { 13 }}
              y={if kind.is_bill { -8 } else { -2 }}
            >
              "×{count}"
            </text>
          }
        </g>
      }
    </g>
  }
}
