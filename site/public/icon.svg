<svg xmlns="http://www.w3.org/2000/svg" viewBox="0 0 32 32">
  <rect width="32" height="32" rx="5" fill="#d93a35"/>
  <rect x="4" y="4" width="24" height="24" rx="3" fill="#e3a316"/>
  <rect x="8" y="8" width="16" height="16" rx="2" fill="#2f6bdc"/>
  <rect x="12" y="12" width="8" height="8" rx="1" fill="#fff8e7"/>
</svg>
