<svg xmlns="http://www.w3.org/2000/svg" viewBox="-16 -16 32 32">
  <path d="M0-16 12.5-10 15.6 3.6 6.9 14.4H-6.9L-15.6 3.6-12.5-10Z" fill="#14666b"/>
  <path d="M11 0Q3-10-5-1L-11-6-9 0-11 6-5 1Q3 10 11 0" fill="#ffc94a"/>
  <circle cx="6" cy="-1" r="1.1" fill="#2a1600"/>
</svg>
