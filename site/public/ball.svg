<svg xmlns="http://www.w3.org/2000/svg" viewBox="-22 -22 44 44">
  <circle r="20" fill="#fffaf0" stroke="#1b2140" stroke-width="2"/>
  <path d="M-13-15q11 15 0 30M13-15q-11 15 0 30" fill="none" stroke="#d8333f" stroke-width="3"/>
</svg>
