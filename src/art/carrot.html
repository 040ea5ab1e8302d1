<g transform="rotate(40)" stroke="#2b2a33" stroke-width="1.5" stroke-linejoin="round" stroke-linecap="round">
  <path d="M0 -17 Q-18 -24 -15 -38 Q-3 -33 0 -17 Q3 -33 15 -38 Q18 -24 0 -17 Q-10 -32 0 -45 Q10 -32 0 -17" fill="#4caf50"/>
  <path d="M0 42 Q-14 12 -13 -10 Q-12 -20 0 -20 Q12 -20 13 -10 Q14 12 0 42 z" fill="#fb8c1e"/>
  <path d="M-13 -5 h9 M12 5 h-9 M-9 17 h7" fill="none"/>
</g>
