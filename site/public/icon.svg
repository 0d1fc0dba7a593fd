<svg xmlns="http://www.w3.org/2000/svg" viewBox="0 6 100 100" stroke="#c39a68" stroke-width="6">
  <path fill="#9c2146" d="M10 31 Q50 13 90 31 Q96 56 90 81 Q50 99 10 81 Q4 56 10 31 Z"/>
  <path fill="none" d="M30 24 Q26 56 30 88 M70 24 Q74 56 70 88"/>
</svg>
