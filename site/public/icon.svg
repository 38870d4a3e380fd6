<svg xmlns="http://www.w3.org/2000/svg" viewBox="0 0 32 32">
  <rect x="2" y="3" width="28" height="12" rx="4" fill="#e2906b"/>
  <rect x="2" y="17" width="16" height="12" rx="4" fill="#74b3a7"/>
  <rect x="20" y="17" width="10" height="12" rx="4" fill="#e8c063"/>
</svg>
