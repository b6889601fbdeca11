<svg xmlns="http://www.w3.org/2000/svg" viewBox="0 0 32 32">
  <rect x="2" y="4" width="28" height="24" rx="9" fill="#f7e6c1" stroke="#c4772b" stroke-width="3"/>
  <path d="M9 12h14" stroke="#ffc91f" stroke-width="4" stroke-linecap="round"/>
  <path d="M9 20h14" stroke="#552c19" stroke-width="4" stroke-linecap="round"/>
</svg>
