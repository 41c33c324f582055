<svg xmlns="http://www.w3.org/2000/svg" viewBox="0 0 32 32">
  <rect x="1" y="1" width="30" height="8" rx="2.5" fill="#9a86f0"/>
  <rect x="1" y="11" width="9" height="20" rx="2.5" fill="#35bfa4"/>
  <rect x="12" y="11" width="19" height="12" rx="2.5" fill="#f0bb45"/>
  <rect x="12" y="25" width="19" height="6" rx="2.5" fill="#5aaef2"/>
</svg>
