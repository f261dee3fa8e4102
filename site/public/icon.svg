<svg xmlns="http://www.w3.org/2000/svg" viewBox="0 0 32 32">
  <rect width="32" height="32" rx="8" fill="#232b3d"/>
  <path d="M13 23V9l12-3v14" fill="none" stroke="#f4f7ff" stroke-width="2" stroke-linejoin="round"/>
  <circle cx="9.5" cy="23" r="4.5" fill="#ff5a67"/>
  <circle cx="21.5" cy="20" r="4.5" fill="#3ee08f"/>
</svg>
