<svg xmlns="http://www.w3.org/2000/svg" viewBox="-16 -4 32 32">
  <circle cy="23" r="4" fill="#a8701a"/>
  <path d="M0 0C-10 0-8 14-14 21H14C8 14 10 0 0 0Z" fill="#f6c445"/>
</svg>
