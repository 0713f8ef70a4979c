<svg xmlns="http://www.w3.org/2000/svg" viewBox="0 0 32 32">
  <rect width="32" height="32" rx="6" fill="#17403a"/>
  <path d="M16 6c4 0 6.5 3 6.5 7 0 6-4.5 11-10.5 14l-1-2c3.5-2 6-4.5 6.5-7.5A5.8 5.8 0 1 1 16 6z" fill="#e6bd63"/>
</svg>
