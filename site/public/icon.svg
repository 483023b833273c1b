<svg xmlns="http://www.w3.org/2000/svg" viewBox="-34 -38 68 68">
  <ellipse rx="22" ry="25" fill="#f8d8bc" stroke="#2b2320" stroke-width="2"/>
  <path fill="#e0671f" d="M-23 0Q-27-16-15-22L-18-31L-7-27L-4-37L3-28L14-35L14-25Q27-18 23 0L16-12L10-9L5-14L-2-9L-8-14L-16-9Z"/>
  <circle cx="-8" r="3" fill="#2b2320"/>
  <circle cx="8" r="3" fill="#2b2320"/>
  <path fill="#6e2c25" d="M-9 10H9Q8 20 0 20Q-8 20-9 10"/>
</svg>
