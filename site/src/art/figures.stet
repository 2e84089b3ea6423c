// The people. A head is centered on the origin, and a whole figure stands on it.
import ../rules/people { Party, Stall }

pub type Mood = glad | worried

const ink: Literal = "#35261f"
const skins: [Literal; 5] = ["#f3c9a5", "#a8693f", "#e2a877", "#7d4b2e", "#f7d8bd"]
const hairs: [Literal; 4] = ["#4a2f21", "#1f1a1c", "#b5562b", "#d9d4cc"]

const coats: [Literal; 7] = [
  "#5b7f95", "#8a6a9e", "#b9803c", "#4f8577", "#a85d62", "#6d7548", "#54608f",
]

pub table stall_color(stall: Stall) -> Literal {
  :fish    => "#3b7fb0"
  :baker   => "#d9772b"
  :florist => "#cf5586"
  :cheese  => "#d8a619"
  :tea     => "#3f9168"
  :potter  => "#7c62b3"
}

pub const bank_color: Literal = "#3d5266"

pub fn color_of(party: Party) -> Literal {
  match party {
    :runner => "#d23b2e"
    :seller(stall) => stall_color(stall)
    :shopper(number) => coats[number % coats.size]
    :bank => bank_color
  }
}

// This picks someone's skin and hair, so that they look the same wherever they're drawn.
fn looks_of(party: Party) -> Int {
  match party {
    :runner => 12
    :seller(stall) => Int(stall) + 4
    :shopper(number) => number
    :bank => 3
  }
}

pub view Figure(party: Party, mood: Mood = :glad) {
  skin = skins[looks_of(party) % skins.size]

  <g stroke-linecap="round">
    <ellipse rx="19" ry="4" fill={ink} opacity="0.16"/>
    <path class="leg" d="M-6-20V-3" stroke={ink} stroke-width="7"/>
    <path class="leg other" d="M6-20V-3" stroke={ink} stroke-width="7"/>
    <path d="M-16-17Q-18-52 0-52T16-17Z" fill={color_of(party)}/>
    for x in [-17, 17] { <circle cx={x} cy="-26" r="4" fill={skin}/> }
    match party {
      :runner => {
        <path d="M9-48L-10-27" stroke="#5d3a1e" stroke-width="4"/>
        <rect x="-23" y="-31" width="23" height="18" rx="4" fill="#8a5a2e"/>
        <path d="M-22-25Q-11-19-1-25" fill="none" stroke="#5d3a1e" stroke-width="1.5"/>
        <circle cx="-11.5" cy="-22" r="2.4" fill="#f4cd5b"/>
      }
      :seller(_) => <path d="M-8-44H8L11-17H-11Z" fill="#fffaf0"/>
      :shopper(_) => <path d="M0-41v0M0-33v0M0-25v0" stroke="#fffaf0" stroke-width="3"/>
      :bank => {
        <path d="M-7-50H7L0-29Z" fill="#fffaf0"/>
        <path d="M-6-47V-40L6-47V-40Z" fill="#c2372b"/>
      }
    }
    <g transform="translate(0 -62)"><Head party={party} mood={mood}/></g>
  </g>
}

pub view Head(party: Party, mood: Mood = :glad) {
  looks = looks_of(party)
  hair = hairs[looks % hairs.size]

  if looks % 2 == 0 and party != :runner { <path d="M-16 11Q-20-16 0-16T16 11Z" fill={hair}/> }
  <circle r="14" fill={skins[looks % skins.size]}/>
  <path d="M-14.5-1Q-15-16 0-16T14.5-1Q9-5 5-9Q-4-4-14.5-1Z" fill={hair}/>
  <g fill="none" stroke={ink} stroke-linecap="round">
    <path d="M-5 1v0.5M5 1v0.5" stroke-width="2.8"/>
    <path
      d={if mood == :glad { "M-4 6.5Q0 10.5 4 6.5" } else { "M-3.5 9Q0 6 3.5 9" }}
      stroke-width="1.5"
    />
  </g>
  <Hat party={party}/>
}

view Hat(party: Party) {
  <g fill={color_of(party)}>
    match party {
      :runner => <path d="M-15-5Q-15-19 0-19T14-9L24-7Q25-4 20-4Z"/>
      :seller(:fish) => <path d="M-20-4L-13-10Q-12-20 0-20T13-10L20-4Z"/>
      :seller(:baker) => <path
        d="M-12-8V-15C-22-22-10-29-6-24C-3-30 5-30 7-24C13-28 21-21 12-15V-8Z"
        fill="#fffaf0"
      />
      :seller(:florist) => {
        <circle cx="11" cy="-11" r="6"/>
        <circle cx="11" cy="-11" r="2.2" fill="#ffe9a0"/>
      }
      :seller(:cheese) => <path d="M-21-7V-10H-12V-20H12V-10H21V-7Z"/>
      :seller(:tea) => <path d="M-15-4Q-17-21 0-21T15-4Q0-13-15-4Z"/>
      :seller(:potter) => <ellipse cx="2" cy="-13" rx="17" ry="7" transform="rotate(-10)"/>
      :shopper(number) => if number % 3 == 1 { <path d="M-19-7V-10H-12Q-12-23 0-23T12-10H19V-7Z"/> }
      :bank => <path d="M-19-8V-12H-11L-13-31H13L11-12H19V-8Z"/>
    }
  </g>
}
