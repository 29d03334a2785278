<svg xmlns="http://www.w3.org/2000/svg" viewBox="0 0 32 32">
  <rect width="32" height="32" rx="7" fill="#17494d"/>
  <g fill="#f4b942">
    <circle cx="11.5" cy="7" r="3.2"/><circle cx="20.5" cy="7" r="3.2"/>
    <circle cx="11.5" cy="16" r="3.2"/><circle cx="20.5" cy="16" r="3.2"/>
    <circle cx="11.5" cy="25" r="3.2"/><circle cx="20.5" cy="25" r="3.2"/>
  </g>
</svg>
