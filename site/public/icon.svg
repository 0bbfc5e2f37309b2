<svg xmlns="http://www.w3.org/2000/svg" viewBox="0 0 32 32">
  <rect width="32" height="32" rx="7" fill="#1b2344"/>
  <path d="M6 14v4M11 10v12M16 6v20M21 11v10M26 14v4" stroke="#ffbe45" stroke-width="3" stroke-linecap="round"/>
</svg>
