<svg xmlns="http://www.w3.org/2000/svg" viewBox="0 0 32 32">
  <g fill="#5b6cc0">
    <ellipse cx="5" cy="16" rx="3" ry="11" transform="rotate(-14 5 16)"/>
    <ellipse cx="11" cy="16" rx="3" ry="11" transform="rotate(14 11 16)"/>
  </g>
  <g fill="#d0463a">
    <ellipse cx="21" cy="16" rx="3" ry="11" transform="rotate(-14 21 16)"/>
    <ellipse cx="27" cy="16" rx="3" ry="11" transform="rotate(14 27 16)"/>
  </g>
</svg>
