<svg xmlns="http://www.w3.org/2000/svg" viewBox="0 0 32 32">
  <rect x="7" width="18" height="32" rx="7" fill="#323c58"/>
  <circle cx="16" cy="9" r="5.5" fill="#ff5a5f"/>
  <circle cx="16" cy="23" r="5.5" fill="#3ddc97"/>
</svg>
