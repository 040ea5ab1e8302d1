<g stroke="#2b2a33" stroke-width="1.5" fill="white">
  <ellipse cx="-9" cy="-31" rx="5.5" ry="14" transform="rotate(-14 -9 -31)"/>
  <ellipse cx="9" cy="-31" rx="5.5" ry="14" transform="rotate(14 9 -31)"/>
  <path d="M-11 -38 L-8 -25 M11 -38 L8 -25" stroke="#f5a3b5" stroke-width="4" stroke-linecap="round"/>
  <circle cx="-26" cy="31" r="6"/>
  <ellipse cy="21" rx="24" ry="22"/>
  <ellipse cx="-17" cy="41" rx="9" ry="4"/>
  <ellipse cx="17" cy="41" rx="9" ry="4"/>
  <ellipse cy="-10" rx="16" ry="13"/>
  <path d="M-6 -13 v1 M6 -13 v1" stroke-width="3.5" stroke-linecap="round"/>
  <path d="M-4 -3 Q0 -1 0 -6 Q0 -1 4 -3" fill="none" stroke-width="1"/>
  <path d="M-3 -8 h6 l-3 3.5 z" fill="#e8708d" stroke="none"/>
</g>
