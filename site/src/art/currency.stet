// The coins and bills. A coin has as many sides as it's worth, and each bill shows its bird.
import ../rules/money { Kind }

table paper(kind: Kind) -> Literal {
  :wren  => "#e9a273"
  :finch => "#f4cd5b"
  :robin => "#dde2e6"
  :owl   => "#c4e0b0"
  :heron => "#b7d7ee"
  :swan  => "#f3bfd0"
}

pub table ink(kind: Kind) -> Literal {
  :wren  => "#6b3213"
  :finch => "#6b4c06"
  :robin => "#414c57"
  :owl   => "#2b5a2a"
  :heron => "#1f4a73"
  :swan  => "#7d2148"
}

// A piece that's centered on the origin. A bill is 48 by 28, and a coin is about 28 across.
pub view Face(kind: Kind) {
  <g fill={paper(kind)} stroke={ink(kind)} stroke-width="1.2" stroke-linejoin="round">
    match kind {
      :wren => <circle r="11.5"/>
      :finch => <path d="M-3.5-12Q0-16 3.5-12Q11-3 13.5 7Q14 11 9.5 12Q0 13.5-9.5 12Q-14 11-13.5 7Q-11-3-3.5-12Z"/>
      :robin => <rect x="-12.5" y="-12.5" width="25" height="25" rx="6"/>
      :owl | :heron | :swan => {
        <rect x="-24" y="-14" width="48" height="28" rx="2"/>
        <rect
          x="-21.5"
          y="-11.5"
          width="43"
          height="23"
          rx="1"
          stroke-width="0.4"
          stroke-dasharray="1 0.7"
        />
        <g transform="translate(-11 0)" fill={ink(kind)}><Bird kind={kind}/></g>
      }
    }
    <text
      class="face-value"
      x={if kind.is_bill { 9 } else { 0 }}
      y={if kind == :finch { 7 } else { 5 }}
      fill={ink(kind)}
      stroke="none"
    >
      "{kind.value}"
    </text>
  </g>
}

view Bird(kind: Kind) {
  match kind {
    :owl => {
      <path d="M-5-8L-2-6H2L5-8V-2Q7 5 2 8H-2Q-7 5-5-2Z"/>
      for i, x in [-2.3, 2.3] key i { <circle cx={x} cy="-2.5" r="1.4" stroke={paper(kind)}/> }
      <path d="M-0.8 0H0.8L0 2Z" fill={paper(kind)} stroke="none"/>
    }
    :heron => {
      <path d="M-7 4Q-4-3 2-1Q2 4-7 4ZM1-8.5L7-7.5L1-7Z" stroke-width="0.8"/>
      <path d="M1.5 0Q3.5-2 1-4T1.5-8M-2 3V9.5M0 3L2 6L-1 7" fill="none"/>
    }
    :swan => {
      <path d="M-8-1Q-4 1-2-1Q1 0 2 3L6 2Q7 7 1 7H-3Q-8 5-8-1Z" stroke-width="0.8"/>
      <path d="M5 4Q6 1 3-3T4-7L6.5-4.5" fill="none" stroke-width="2" stroke-linecap="round"/>
    }
    :wren | :finch | :robin => {}
  }
}

// A piece by itself, to use among HTML.
pub view Token(kind: Kind) {
  <svg
    class="token"
    class.bill={kind.is_bill}
    viewBox={if kind.is_bill { "-25 -15 50 30" } else { "-15 -15 30 30" }}
    role="img"
    aria-label="{kind.value}"
  >
    <Face kind={kind}/>
  </svg>
}
