<svg xmlns="http://www.w3.org/2000/svg" viewBox="0 0 48 48" fill-opacity=".4" stroke-width="2.5">
  <circle cx="17" cy="18" r="14" fill="#dd4b32" stroke="#dd4b32"/>
  <circle cx="31" cy="18" r="14" fill="#e8a013" stroke="#e8a013"/>
  <circle cx="24" cy="30" r="14" fill="#2f7fd0" stroke="#2f7fd0"/>
</svg>
