<svg xmlns="http://www.w3.org/2000/svg" viewBox="0 0 32 32" stroke-linecap="round" stroke-linejoin="round">
  <rect width="32" height="32" rx="7" fill="#bfe0d8"/>
  <path d="M9 13 4 17 4 27M13 17 10 22 12 28M19 17 22 22 20 28M23 13 28 17 28 27" fill="none" stroke="#22303c" stroke-width="2.5"/>
  <ellipse cx="16" cy="11" rx="9" ry="7" fill="#ef6f4b" stroke="#22303c" stroke-width="1.5"/>
  <circle cx="17" cy="11" r="3.5" fill="#fff"/>
  <circle cx="18" cy="11" r="1.7" fill="#22303c"/>
</svg>
