<svg xmlns="http://www.w3.org/2000/svg" viewBox="0 0 32 32">
  <rect width="32" height="32" rx="7" fill="#121b3d"/>
  <path d="M14 23C9 18 7 15 7 12a9 9 0 0 1 18 0c0 3-2 6-7 11z" fill="#ff603c"/>
  <path d="M15.3 23C12 15 11 3 16 3s4 12 .7 20z" fill="#ffe2a0"/>
  <rect x="14" y="25" width="4" height="3.5" rx="1" fill="#b07c46"/>
</svg>
