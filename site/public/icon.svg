<svg xmlns="http://www.w3.org/2000/svg" viewBox="0 0 32 32">
  <rect width="32" height="32" rx="7" fill="#2b2140"/>
  <path d="M18 4L5 22l21 4z" fill="#35a0a0"/>
  <path d="M5 22l21 4" stroke="#f29a38" stroke-width="4" stroke-linecap="round"/>
</svg>
