<svg xmlns="http://www.w3.org/2000/svg" viewBox="0 0 32 32">
  <path d="M16 1q6 4 6 10H10q0-6 6-10M10 18l-6 12 8-4m10-8 6 12-8-4" fill="#e5432e"/>
  <path d="M10 11h12v8H10z" fill="#d9f0ff"/>
  <path d="M10 18h12v6l-4 4v3h-4v-3l-4-4z" fill="#1e90e8"/>
</svg>
