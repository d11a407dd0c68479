<svg xmlns="http://www.w3.org/2000/svg" viewBox="0 0 32 32">
  <rect width="32" height="32" rx="7" fill="#0b1024"/>
  <circle cx="16" cy="16" r="10" fill="#f7f4e4"/>
  <circle cx="13" cy="13" r="3" fill="#d9d8cc"/>
  <circle cx="20" cy="18" r="2" fill="#d9d8cc"/>
</svg>
