// The street again, with one piece's day played back on it.
import ../art/currency { Face }
import ../art/figures { Figure }
import ../art/stalls { Booth, ShutBooth }
import ../art/town { Town, center_of, view_box }
import ../diary { Entry }
import ../game
import ../rules/money { Kind }
import ../rules/people { Party, Stall }
import ../words { capitalized, name_of }
import ./street { scroll_to }

pub view Replay(kind: Kind, diary: [Entry], shown: Int) {
  live entry = diary[shown]

  task keep_piece_in_view {
    restart on @entry.stall

    await next_draw()
    scroll_to(@entry.stall)
  }

  <div class="street replay" id="street">
    <svg
      viewBox={view_box}
      preserveAspectRatio="xMidYMax meet"
      role="img"
      aria-label="The piece's way along the street"
    >
      <Town time={@entry.time}/>
      for stall in Stall.all {
        <g transform="translate({center_of(stall)} 0)">
          if game.market.stalls.has(stall) { <Booth stall={stall}/> } else { <ShutBooth/> }
        </g>
      }
      <Thread diary={diary} shown={shown}/>
      x = center_of(@entry.stall)
      if visitor_at(diary, shown) is some(visitor) {
        <g key={name_of(visitor)} class="carrier" style.transform="translate({x - 20}px, 376px)">
          <Figure party={visitor}/>
          <text class="name-tag" y="17">{capitalized(name_of(visitor))}</text>
        </g>
      }
      <g
        class="followed"
        style.transform="translate({x + 42}px, {if @entry.holder is :seller(_) { 170 } else { 338 }}px) rotate(-7deg) scale(1.8)"
      >
        <Face kind={kind}/>
      </g>
    </svg>
  </div>
}

// Whoever is in front of the stall, either with the piece or having just handed it over.
fn visitor_at(diary: [Entry], shown: Int) -> Party? {
  if diary[shown].holder is not :seller(_) { return diary[shown].holder }
  if 0 < shown < diary.size - 1 { diary[shown - 1].holder } else { none }
}

// Each entry is pinned to the front of its stall, beside any others there.
fn pin_x(diary: [Entry], index: Int) -> Int {
  stall = diary[index].stall
  earlier = diary[..index].count(entry => entry.stall == stall)
  all = diary.count(entry => entry.stall == stall)
  center_of(stall) + (2 * earlier - (all - 1)) * min(17, 84 / all)
}

view Thread(diary: [Entry], shown: Int) {
  for i in 1..diary.size {
    (from, to) = (pin_x(diary, i - 1), pin_x(diary, i))
    sag = min(60 + (to - from).abs() / 3, 270)
    <path
      class="thread"
      class.passed={i <= shown}
      d="M{from} 246Q{(from + to) / 2} {246 + sag} {to} 246"
    />
  }
  for i in 0..diary.size {
    <g
      class="pin"
      class.passed={i <= shown}
      class.shown={i == shown}
      transform="translate({pin_x(diary, i)} 246)"
    >
      <circle r="13"/>
      <text y="5">"{i + 1}"</text>
    </g>
  }
}
