<svg xmlns="http://www.w3.org/2000/svg" viewBox="0 0 32 32">
  <rect width="32" height="32" rx="7" fill="#262348"/>
  <path d="M3 17Q16 10 29 17V26H24A8 8 0 0 0 8 26H3Z" fill="#f6eedc"/>
  <circle cx="16" cy="8" r="3" fill="#ffcf7d"/>
</svg>
