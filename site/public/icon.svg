<svg xmlns="http://www.w3.org/2000/svg" viewBox="0 0 32 32">
  <path d="M11 16 7 31l6-3 3-8 3 8 6 3-4-15z" fill="#f0609a"/>
  <circle cx="16" cy="12" r="11" fill="#ffcb47"/>
  <circle cx="16" cy="12" r="5" fill="#101c24"/>
</svg>
