// What the open market's street and the replay's have in common: the town, the row of stalls, and
// scrolling sideways in a narrow window.
import ../art/bank { Bank }
import ../art/stalls { ShutBooth }
import ../art/town { Town, center_at, center_of, street_width, width_with_bank }
import ../rules/people { Place, Stall }

// The stalls never take up fewer pixels than this. In a narrower window, the street scrolls.
const narrowest_street = 920

// `booth` draws each stall that's open, and the children go in front of the stalls.
pub view StreetFrame(
  role: Literal,
  label: Str,
  time: Int,
  open_stalls: [Stall],
  booth: view(Stall),
  children: view(),
  has_bank: Bool = false,
  ...div,
) {
  width = if has_bank { width_with_bank } else { street_width }

  <div class="street" id="street" ...>
    <svg
      viewBox="0 0 {width} 400"
      preserveAspectRatio="xMidYMax meet"
      role={role}
      aria-label={label}
      style.min-width="{F64(width * narrowest_street) / F64(street_width)}px"
    >
      <Town time={time}/>
      for stall in Stall.all {
        <g transform="translate({center_of(stall)} 0)">
          if open_stalls.has(stall) { booth(stall) } else { <ShutBooth/> }
        </g>
      }
      if has_bank { <g transform="translate({center_at(:bank)} 0)"><Bank/></g> }
      children()
    </svg>
  </div>
}

// Scrolls the page up or down, as far as it takes to show the street.
pub fn scroll_into_view() { Window.scroll_into_view("street") }

// Scrolls the street sideways, to bring this place to the middle of the window.
pub fn scroll_to(place: Place) {
  (window_width, _) = Window.size()
  Window.scroll("street", center_at(place) * narrowest_street / street_width - window_width / 2, 0)
}
