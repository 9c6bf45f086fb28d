<svg xmlns="http://www.w3.org/2000/svg" viewBox="0 0 32 32">
  <rect width="32" height="32" rx="7" fill="#2a2447"/>
  <path d="M10 14 16 3l6 11" fill="none" stroke="#fff4e2" stroke-width="2" stroke-linejoin="round"/>
  <path d="M9 13q7 4 14 0l3 12q0 4-10 4T6 25z" fill="#fff4e2"/>
  <circle cx="16" cy="22" r="4.5" fill="#f2760c"/>
</svg>
