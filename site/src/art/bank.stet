// The bank, centered on x = 0. Its counter and its front are where a stall's would be.
import ./figures { Figure, bank_color }

const stone: Literal = "#efe6d2"
const shaded_stone: Literal = "#cbbd9f"
const brass: Literal = "#e3b94a"

pub view Bank() {
  <g class="bank">
    <rect x="-92" y="112" width="184" height="96" fill={bank_color}/>
    <rect x="-78" y="124" width="156" height="84" fill="#6f8799"/>
    <Safe/>
    <g transform="translate(-46 226)"><Figure party={:bank}/></g>
    for (x, height) in [(-8, 3), (10, 5), (62, 2)] key x { <CoinStack x={x} height={height}/> }
    for x in [-88, 88] { <Column x={x}/> }
    <rect x="-96" y="204" width="192" height="80" fill={stone}/>
    <rect x="-88" y="212" width="176" height="68" rx="4" fill="#2c3b4a"/>
    <rect x="-100" y="201" width="200" height="7" rx="2" fill={shaded_stone}/>
    <path d="M-99 283H99V288H103V294H-103V288H-99Z" fill={shaded_stone}/>
    <g stroke={shaded_stone} stroke-width="2.5" stroke-linejoin="round">
      <path d="M-102 92L0 52L102 92Z" fill={stone}/>
      <path d="M-68 86L0 60L68 86Z" fill={bank_color} stroke="none"/>
      <rect x="-99" y="92" width="198" height="27" fill={stone}/>
    </g>
    <circle cy="75" r="8.5" fill={brass}/>
    <path d="M-4 80Q-4 71 5 70Q4 78-2 78" fill={bank_color}/>
    <text class="stall-sign" y="112">"The Bank"</text>
  </g>
}

view Column(x: Int) {
  <g transform="translate({x} 0)">
    <rect x="-9" y="119" width="18" height="84" fill={stone}/>
    <path d="M-4 128V194M0 128V194M4 128V194" stroke={shaded_stone} stroke-width="1.5"/>
    <path d="M-12 119H12V126H-12ZM-12 195H12V202H-12Z" fill={shaded_stone}/>
  </g>
}

view Safe() {
  <g transform="translate(38 160)" stroke={bank_color}>
    <circle r="29" fill="#b4c0c8" stroke-width="3"/>
    <circle
      r="23"
      fill="none"
      stroke-width="2.5"
      stroke-dasharray="0 12.04"
      stroke-linecap="round"
    />
    <path d="M-14 0H14M-7-12L7 12M7-12L-7 12" stroke-width="3" stroke-linecap="round"/>
    <circle r="6" fill={brass} stroke-width="2"/>
  </g>
}

view CoinStack(x: Int, height: Int) {
  for i in 0..height {
    <rect x={x - 8} y={196 - i * 5} width="16" height="5" rx="2" fill={brass} stroke="#8a6a14"/>
  }
}
