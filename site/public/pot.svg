<svg xmlns="http://www.w3.org/2000/svg" viewBox="-32 -34 64 64">
  <path d="M-14 -23 q14 -14 28 0" fill="#fffdf5"/>
  <path d="M-18 -25 v7 h4 C-40 -4 -28 26 0 26 S40 -4 14 -18 h4 v-7" fill="#c8502a"/>
  <path d="M-24 0 l8 8 l8 -8 l8 8 l8 -8 l8 8 l8 -8" fill="none" stroke="#ffd23f" stroke-width="4"/>
</svg>
