<svg xmlns="http://www.w3.org/2000/svg" viewBox="-38 -58 78 78" stroke="#3b2f2a" stroke-width="3" stroke-linecap="round">
  <path d="M22-22l-2-15M28-21l5-14"/>
  <path d="M-34 0Q-22-9-6-10H13Q15-26 25-25Q34-24 33-12Q32 0 20 0Z" fill="#efdcb0"/>
  <circle cx="-5" cy="-22" r="18" fill="#d98a45"/>
  <path d="M-5-22a3 3 0 0 1 5 2a6 6 0 0 1-11 1a9 9 0 0 1 11-13" fill="none"/>
</svg>
