<svg xmlns="http://www.w3.org/2000/svg" viewBox="-15 -15 30 30">
  <path d="M-3.5-12Q0-16 3.5-12Q11-3 13.5 7Q14 11 9.5 12Q0 13.5-9.5 12Q-14 11-13.5 7Q-11-3-3.5-12Z" fill="#f4cd5b" stroke="#6b4c06" stroke-width="1.5"/>
  <text y="8" text-anchor="middle" font-family="sans-serif" font-weight="bold" font-size="18" fill="#6b4c06">3</text>
</svg>
