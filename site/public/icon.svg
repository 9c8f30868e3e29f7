<svg xmlns="http://www.w3.org/2000/svg" viewBox="0 0 32 32">
  <rect width="32" height="32" rx="6" fill="#17372f"/>
  <path d="M8 22h16M8 28h16" stroke="#bd9058" stroke-width="3"/>
  <path d="M12 12v20M20 12v20" stroke="#d5d9de" stroke-width="2"/>
  <path d="M2 4h28v10a3.5 3.5 0 0 1-7 0a3.5 3.5 0 0 1-7 0a3.5 3.5 0 0 1-7 0a3.5 3.5 0 0 1-7 0z" fill="#fffaf0"/>
  <path d="M2 4h7v10a3.5 3.5 0 0 1-7 0zM16 4h7v10a3.5 3.5 0 0 1-7 0z" fill="#cf4436"/>
</svg>
