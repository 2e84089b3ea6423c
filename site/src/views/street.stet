// The street, with every till open to view.
import ../art/currency { Face }
import ../art/stalls { Booth, ShutBooth }
import ../art/town { Town, center_of, view_box }
import ../game
import ../rules/money { Cash, Kind }
import ../rules/people { Stall }
import ../words { spelled_out, trade_of }

pub view Street() {
  <div class="street" id="street">
    <svg
      viewBox={view_box}
      preserveAspectRatio="xMidYMax meet"
      role="group"
      aria-label="The street"
    >
      <Town time={game.market.time}/>
      for stall in Stall.all {
        <g transform="translate({center_of(stall)} 0)">
          if game.market.stalls.has(stall) { <Pitch stall={stall}/> } else { <ShutBooth/> }
        </g>
      }
    </svg>
  </div>
}

view Pitch(stall: Stall) {
  live till = game.market.till(stall)

  <g class="pitch" id="pitch-{stall.name}">
    <desc>"The {trade_of(stall)} has {spelled_out(@till)}."</desc>
    <Booth stall={stall}/>
    <Till cash={@till}/>
  </g>
}

// The coins are on the upper shelf and the bills on the lower, each always in the same place.
view Till(cash: Cash) {
  for kind in Kind.all {
    count = cash.count(kind)
    <g transform="translate({Int(kind) % 3 * 57 - 58} {if kind.is_bill { 263 } else { 230 }})">
      if count == 0 {
        <g opacity="0.13"><Face kind={kind}/></g>
      } else {
        <g class="pile" key={count}>
          <Face kind={kind}/>
          if count > 1 {
            <text
              class="pile-count"
              x={if kind.is_bill { 14 } else { 13 }}
              y={if kind.is_bill { -7 } else { -2 }}
            >
              "×{count}"
            </text>
          }
        </g>
      }
    </g>
  }
}
