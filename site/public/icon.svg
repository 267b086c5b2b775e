<svg xmlns="http://www.w3.org/2000/svg" viewBox="0 0 32 32">
  <rect width="32" height="32" rx="7" fill="#030514"/>
  <g fill="none" stroke="#ff6cb8" stroke-width="2.5" stroke-linecap="round">
    <circle cx="19" cy="13" r="9"/>
    <path d="M12 19c-7 1-2 8-8 9"/>
  </g>
  <circle cx="16" cy="11" r="1.8" fill="#ffd840"/>
  <circle cx="22" cy="11" r="1.8" fill="#35d6f2"/>
  <circle cx="19" cy="16" r="1.8" fill="#ff8018"/>
</svg>
