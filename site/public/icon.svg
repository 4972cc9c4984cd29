<svg xmlns="http://www.w3.org/2000/svg" viewBox="0 0 32 32">
  <rect x="9" width="14" height="32" rx="2" fill="#55432f"/>
  <path d="M1 8q9-5 18 0q-1 7-9 7t-9-7zM13 20q9-5 18 0q-1 7-9 7t-9-7z" fill="#f0862c" stroke="#fbe9c6" stroke-width="2" stroke-linejoin="round"/>
</svg>
