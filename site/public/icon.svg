<svg xmlns="http://www.w3.org/2000/svg" viewBox="-24 -24 48 48" stroke="#2b1c22" stroke-linejoin="round">
  <circle r="24" fill="#35223c" stroke="none"/>
  <g transform="rotate(90) translate(-11)">
    <path d="M6 10Q0 19-7 17Q-3 13-3 8ZM6-10Q0-19-7-17Q-3-13-3-8ZM-5 0C-5-17 19-17 21 0C19 17-5 17-5 0Z" fill="#fffaf0"/>
    <path d="M16-6Q27-6 32 0Q27 6 16 6Q13 0 16-6Z" fill="#ffc533"/>
    <circle cx="10.5" cy="6.8" r="3" fill="#2b1c22"/>
    <circle cx="10.5" cy="-6.8" r="3" fill="#2b1c22"/>
  </g>
</svg>
