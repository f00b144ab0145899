<svg xmlns="http://www.w3.org/2000/svg" viewBox="0 0 32 32">
  <rect x="3" y="7" width="26" height="18" rx="9" fill="#2f7447" stroke="#b4513a" stroke-width="5"/>
  <path d="M9 16 22 11v10Z" fill="#ffcb3d"/>
</svg>
