<svg xmlns="http://www.w3.org/2000/svg" viewBox="-4 -4 56 56">
  <rect x="-4" y="-4" width="56" height="56" rx="14" fill="#10648a"/>
  <path fill="#ff9442" d="M14 24 4 15q3 9 0 18zM10 24q8-12 20-11 10 1 14 11-4 10-14 11-12 1-20-11z"/>
  <path fill="none" stroke="#fff" stroke-width="2.4" d="M20 17q3 7 0 14M31 14.5q-4 9.5 0 19"/>
  <circle cx="37" cy="22" r="1.8" fill="#10222e"/>
</svg>
