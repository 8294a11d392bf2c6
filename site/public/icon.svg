<svg xmlns="http://www.w3.org/2000/svg" viewBox="0 0 32 32">
  <rect width="32" height="32" rx="7" fill="#16332a"/>
  <path fill="#f4c542" d="M7 7h4v6h7V8h9v13H5v-8h2z"/>
  <circle cx="10" cy="23" r="3.5" fill="#fffaea"/>
  <circle cx="22" cy="23" r="3.5" fill="#fffaea"/>
</svg>
