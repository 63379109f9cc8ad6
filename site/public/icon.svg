<svg xmlns="http://www.w3.org/2000/svg" viewBox="0 0 32 32" fill="none" stroke-width="5" stroke-linecap="round">
  <rect width="32" height="32" rx="7" fill="#0f2a37"/>
  <path d="M7 7C16 7 16 25 25 25" stroke="#6fdad2"/>
  <path d="M7 25C16 25 16 7 25 7" stroke="#0f2a37" stroke-width="10"/>
  <path d="M7 25C16 25 16 7 25 7" stroke="#ff9478"/>
</svg>
