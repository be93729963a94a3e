<svg xmlns="http://www.w3.org/2000/svg" viewBox="-22 -22 44 44">
  <circle r="22" fill="#f2c14e"/>
  <g transform="rotate(-15) scale(0.85)" fill="#2c1d2b">
    <path d="M-13-15q13-4 26 0L11 10h-22Z"/>
    <path d="M-11.6 2h23.2L11 9h-22Z" fill="#d6333f"/>
    <path d="M-19 7q19 5 38 0 1 8-19 8t-19-8Z"/>
  </g>
</svg>
