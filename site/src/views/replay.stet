// The street again, with one piece's day or week played back on it.
import viewport
import ../art/currency { Face }
import ../art/figures { Figure }
import ../art/stalls { Booth }
import ../art/town { center_at }
import ../diary { Entry }
import ../pins { Pin, half_height, pins_of }
import ../rules/money { Kind }
import ../rules/people { Party, Stall }
import ../state/game
import ../words { capitalized, name_of }
import ./street_frame { StreetFrame }

pub view Replay(kind: Kind, diary: [Entry], shown: Int) {
  live entry = diary[shown]
  live is_week = game.stint.is_week
  live open_stalls = game.stint.market_after(@entry.nights).stalls

  task keep_piece_in_view {
    restart on @entry, viewport.width

    await next_draw()
    street_frame.scroll_to(@entry.place)
  }

  <StreetFrame
    class="replay"
    role="img"
    label="The piece's way along the street"
    time={@entry.time}
    open_stalls={@open_stalls}
    has_bank={@is_week}
  >
    view booth(stall) { <Booth stall={stall}/> }
    <Thread diary={diary} shown={shown}/>
    x = center_at(@entry.place)
    if @is_week {
      <g class="date" style.transform="translate({x}px, 28px)">
        <rect x="-101" y="-16" width="202" height="32" rx="16"/>
        <text y="6">"{game.stint.day_after(@entry.nights).title} {@entry.when}"</text>
      </g>
    }
    if visitor_at(diary, shown) is some(visitor) {
      <g key={name_of(visitor)} class="carrier" style.transform="translate({x - 20}px, 376px)">
        <Figure party={visitor}/>
        <text class="name-tag" y="17">{capitalized(name_of(visitor))}</text>
      </g>
    }
    <g
      class="followed"
      style.transform="translate({x + 42}px, {if @entry.holder == @entry.place.keeper() { 170 } else { 338 }}px) rotate(-7deg) scale(1.8)"
    >
      <Face kind={kind}/>
    </g>
  </StreetFrame>
}

// Whoever is in front of the counter, either with the piece or having just handed it over.
fn visitor_at(diary: [Entry], shown: Int) -> Party? {
  if diary[shown].holder != diary[shown].place.keeper() { return diary[shown].holder }
  if 0 < shown < diary.size - 1 { diary[shown - 1].holder } else { none }
}

view Thread(diary: [Entry], shown: Int) {
  live pins = pins_of(diary, shown)

  for i in 1..@pins.size {
    (from, to) = (@pins[i - 1], @pins[i])
    if from == to { continue }
    sag = min(60 + (to.x - from.x).abs() / 3, 270)
    <path
      class="thread"
      class.passed={i <= shown}
      d="M{from.x} {from.y}Q{(from.x + to.x) / 2} {(from.y + to.y) / 2 + sag} {to.x} {to.y}"
    />
  }
  for i, pin in @pins key i {
    if pin.entry_count > 1 { continue }
    <PinHead pin={pin} label="{i + 1}" is_passed={i <= shown} is_shown={i == shown}/>
  }
  for pin in Set.of(@pins.filter(pin => pin.entry_count > 1)) key pin.x {
    <PinHead pin={pin} label="and {pin.entry_count} more"/>
  }
}

view PinHead(pin: Pin, label: Str, is_passed: Bool = false, is_shown: Bool = false) {
  <g
    class="pin"
    class.passed={is_passed}
    class.shown={is_shown}
    transform="translate({pin.x} {pin.y})"
  >
    <rect
      x={-pin.half_width}
      y={-half_height}
      width={2 * pin.half_width}
      height={2 * half_height}
      rx={half_height}
    />
    <text y="5">{label}</text>
  </g>
}
