<svg xmlns="http://www.w3.org/2000/svg" viewBox="0 0 32 32">
  <rect width="32" height="32" rx="7" fill="#e2691f"/>
  <path d="M5 9h22v14H5zM11 13v6M16 13v6M21 13v6" fill="none" stroke="white" stroke-width="2" stroke-linejoin="round"/>
</svg>
