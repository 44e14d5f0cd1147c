<svg xmlns="http://www.w3.org/2000/svg" viewBox="0 0 32 32">
  <rect width="32" height="32" rx="7" fill="#27405c"/>
  <path d="M5 5h10v10H5zM5 17h10v10H5z" fill="#4fd6c2"/>
  <path d="M17 5h10v10H17z" fill="#ffc533"/>
  <path d="M17 17h10v10H17z" fill="#e8413c"/>
</svg>
