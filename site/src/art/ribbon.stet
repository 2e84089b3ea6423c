// A prize rosette, which is gray until it's won.
pub view Ribbon(is_won: Bool) {
  <svg
    class="ribbon"
    class.won={is_won}
    viewBox="-16 -16 32 44"
    role="img"
    aria-label={if is_won { "Won" } else { "Not won" }}
  >
    <path d="M-8 6L-12 26L-6 23L-2 27L0 12L2 27L6 23L12 26L8 6Z" fill="#962519"/>
    <circle
      r="11.5"
      fill="#c2372b"
      stroke="#c2372b"
      stroke-width="7"
      stroke-dasharray="0 6.02"
      stroke-linecap="round"
    />
    <circle r="8.5" fill="#f4cd5b"/>
    <path d="M0-6L1.8-2L5.8-1.8L2.8 1L3.6 5L0 3L-3.6 5L-2.8 1L-5.8-1.8L-1.8-2Z" fill="#962519"/>
  </svg>
}
