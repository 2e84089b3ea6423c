// A stall's woodwork, awning and goods, centered on x = 0.
import ../rules/people { Stall }
import ../words { capitalized, trade_of }
import ./figures { Figure, Mood, stall_color }

const cream: Literal = "#fff6e2"

pub view Booth(stall: Stall, mood: Mood = :glad) {
  <rect x="-88" y="110" width="176" height="100" fill="#644c41"/>
  <path d="M-88 110V288M88 110V288" stroke="#7a5233" stroke-width="6"/>
  <g transform="translate(-50 226)"><Figure party={:seller(stall)} mood={mood}/></g>
  for i in 0..3 {
    <g transform="translate({i * 33 - 3} 201)"><Ware stall={stall} variant={i}/></g>
  }
  <rect x="-92" y="204" width="184" height="80" rx="3" fill="#9a6a40"/>
  <rect x="-88" y="212" width="176" height="68" rx="4" fill="#4b342a"/>
  <rect x="-97" y="201" width="194" height="7" rx="3" fill="#c08c58"/>
  <Awning color={stall_color(stall)}/>
  <rect
    x="-64"
    y="66"
    width="128"
    height="25"
    rx="5"
    fill={cream}
    stroke={stall_color(stall)}
    stroke-width="2.5"
  />
  <text class="stall-sign" y="84">{capitalized(trade_of(stall))}</text>
}

// A pitch whose seller hasn't come today.
pub view ShutBooth() {
  <path d="M-88 110V288M88 110V288" stroke="#9b8670" stroke-width="6"/>
  <rect x="-88" y="112" width="176" height="170" fill="#cdbfa8"/>
  <path
    d="M-88 150H88M-88 176H88M-88 202H88M-88 228H88M-88 254H88"
    stroke="#b9aa92"
    stroke-width="2"
  />
  <Awning color="#b9aa92"/>
  <g transform="translate(0 200) rotate(-3)">
    <rect x="-52" y="-15" width="104" height="28" rx="3" fill="#ece2cf"/>
    <text class="stall-sign" y="4" opacity="0.65">"Not today"</text>
  </g>
}

view Awning(color: Literal) {
  for stripe in 0..7 {
    <path
      d="M{stripe * 24 - 84} 82h24L{stripe * 28 - 70} 118a14 12 0 0 1-28 0Z"
      fill={if stripe % 2 == 0 { color } else { cream }}
    />
  }
  <path d="M-98 118H98" stroke="#35261f" opacity="0.14" stroke-width="2"/>
}

// One of the three things on a counter, standing on the origin.
view Ware(stall: Stall, variant: Int) {
  is_middle = variant == 1

  match stall {
    :fish => <g transform="rotate(14)">
      <path
        d="M0-42Q14-26 2-9L8 0H-8L-2-9Q-14-26 0-42Z"
        fill={if is_middle { "#f0a08a" } else { "#a9cbdd" }}
      />
      <circle cx="1.5" cy="-33" r="1.6" fill="#35261f"/>
    </g>
    :baker => if is_middle {
      <rect x="-7" y="-52" width="14" height="54" rx="7" fill="#e5ac5f"/>
      <path d="M-3-40l6-4M-3-29l6-4M-3-18l6-4" stroke={cream} stroke-width="2"/>
    } else {
      <path d="M-17 0Q-19-21 0-21T17 0Z" fill="#cf8a42"/>
      <path d="M-9-9l4-7M-1-9l4-7M7-8l3-6" stroke={cream} stroke-width="2"/>
    }
    :florist => {
      <path d="M0-12L-9-33M0-12V-42M0-12L9-31" stroke="#74ad62" stroke-width="2"/>
      for (x, y) in [(-9, -33), (0, -43), (9, -31)] key x {
        <circle
          cx={x}
          cy={y}
          r="4"
          fill="#fff0b8"
          stroke={if is_middle { "#f7c548" } else { "#f285ad" }}
          stroke-width="4"
        />
      }
      <path d="M-11-18H11L8 0H-8Z" fill="#aebcc2"/>
    }
    :cheese => {
      if is_middle {
        <rect x="-15" y="-34" width="30" height="35" rx="6" fill="#e9973b"/>
      }
      <path d="M-15 0V-10L15-23V0Z" fill="#f9da6e"/>
      <path d="M-6-6v0M6-12v0M9-4v0" stroke="#d3a42f" stroke-width="4.5" stroke-linecap="round"/>
    }
    :tea => if is_middle {
      <path d="M-11 0Q-19-28 0-30Q12-29 13-18L22-27Q20-8 12-6L11 0Z" fill="#8fcfae"/>
      <path d="M-12-23Q-25-18-13-8M0-30v-4" fill="none" stroke="#8fcfae" stroke-width="3.5"/>
    } else {
      <path d="M-10-13H10Q10 0 0 0T-10-13Z" fill={cream}/>
      <path d="M0-17q-4-4 0-8t0-8" fill="none" stroke={cream} stroke-width="1.5" opacity="0.5"/>
    }
    :potter => <g transform="scale(1 {if is_middle { 1.4 } else { 0.9 }})">
      <path
        d="M-7 0Q-21-16-5-25L-8-31H8L5-25Q21-16 7 0Z"
        fill={if is_middle { "#8fb0e0" } else { "#db8a5e" }}
      />
      <path d="M-13-14H13" stroke={cream} stroke-width="2.5" stroke-dasharray="3 2"/>
    </g>
  }
}
