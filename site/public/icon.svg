<svg xmlns="http://www.w3.org/2000/svg" viewBox="0 0 32 32">
  <rect width="32" height="32" rx="6" fill="#f6c51b"/>
  <g fill="none" stroke="#1e1b16" stroke-width="2.5">
    <circle cx="16" cy="16" r="9"/>
    <path d="M0 16h7m18 0h7M10 10l12 12m0-12L10 22"/>
  </g>
</svg>
