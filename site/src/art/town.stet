// The sky, houses and cobbles. They run on past the picture's edges, to fill a window of any shape.
import ../rules/market { closing_time }
import ../rules/people { Place, Stall }

const pitch_width = 210
pub const street_width = 6 * pitch_width

// A week's replay has one more pitch, for the bank.
pub const width_with_bank = street_width + pitch_width

const walls: [Literal; 5] = ["#ecc9a4", "#dfb2a0", "#efdcb4", "#c2cbb4", "#d5c0bd"]
const roof_heights = [42, 20, 54, 30, 60, 14, 48]
const flags: [Literal; 4] = ["#d23b2e", "#f4cd5b", "#3b7fb0", "#fff6e2"]

pub fn center_at(place: Place) -> Int { place.position() * pitch_width + pitch_width / 2 }

pub fn center_of(stall: Stall) -> Int { center_at(:stall(stall)) }

table sky_at(time: Int) -> Literal {
  0..=7   => "#cfe5e6"
  8..=39  => "#aed8ec"
  40..=49 => "#d9e3dc"
  50..=57 => "#f3b98d"
  else    => "#a586ad"
}

pub view Town(time: Int) {
  from_noon = time - closing_time / 2

  <g aria-hidden="true">
    <rect class="sky" x="-900" y="-400" width="3060" height="700" fill={sky_at(time)}/>
    <circle
      class="sun"
      r="20"
      fill="#fff3c2"
      style.transform="translate({60 + time * 19}px, {14 + from_noon * from_noon / 30}px)"
    />
    for i in 0..26 { <House number={i}/> }
    for i in 0..14 {
      <g transform="translate({(i - 4) * pitch_width} 34)"><Bunting/></g>
    }
    <pattern id="cobbles" width="44" height="26" patternUnits="userSpaceOnUse">
      <rect width="44" height="26" fill="#dcc9a8"/>
      <path
        d="M6 6h10M28 6h10M-5 19h10M17 19h10M39 19h10"
        stroke="#e4d3b5"
        stroke-width="10"
        stroke-linecap="round"
      />
    </pattern>
    <rect x="-900" y="272" width="3060" height="130" fill="url(#cobbles)"/>
    <rect x="-900" y="272" width="3060" height="18" fill="#35261f" opacity="0.12"/>
  </g>
}

view House(number: Int) {
  <g transform="translate({number * 118 - 900} {roof_heights[number % roof_heights.size]})">
    <path
      d={
        if number % 2 == 0 {
          "M0 26L59-6L118 26V270H0Z"
        } else {
          "M0 28H16V14H36V0H82V14H102V28H118V270H0Z"
        }
      }
      fill={walls[number % walls.size]}
    />
    <path
      d="M24 42V220M59 42V220M94 42V220"
      stroke="#7b6a6a"
      opacity="0.3"
      stroke-width="16"
      stroke-dasharray="24 22"
    />
  </g>
}

view Bunting() {
  <path d="M0 0Q105 36 210 0" fill="none" stroke="#7a5233"/>
  for flag in 0..8 {
    x = 14 + flag * 26
    <path d="M{x - 7} {x * (210 - x) / 612}h14l-7 14Z" fill={flags[flag % flags.size]}/>
  }
}
