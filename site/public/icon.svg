<svg xmlns="http://www.w3.org/2000/svg" viewBox="0 0 32 32">
  <rect width="32" height="32" rx="7" fill="#0b0e1c"/>
  <path d="M16 8 2 25M16 8l14 17" stroke="#fffbea" stroke-width="1.2"/>
  <path d="M16 7 7 25h18z" fill="#f2b134"/>
  <path d="m16 16-3.5 9h7z" fill="#3a2500"/>
</svg>
