<svg xmlns="http://www.w3.org/2000/svg" viewBox="0 0 32 32">
  <rect width="32" height="32" rx="7" fill="#661026"/>
  <path d="M9 23 23 9" stroke="#ffb84d" stroke-width="3"/>
  <circle cx="9" cy="23" r="5" fill="#160b1c" stroke="#ffb84d" stroke-width="1.5"/>
  <circle cx="23" cy="9" r="5.5" fill="#ffb84d"/>
</svg>
