<svg xmlns="http://www.w3.org/2000/svg" viewBox="0 -86 54 54" stroke="#1b1512" stroke-width="1.5" stroke-linejoin="round">
  <path fill="#e3b452" d="M6-50v-8l4 1v-8l5 1 1-8 5 2 3-7 5 6-13 27Z"/>
  <path fill="#35b5c4" d="M5-34l4-14 15-23 2-10 6 8 15 14q3 6-3 9l-4 1-9-6-4 21Z"/>
  <circle fill="#fff6d8" cx="32" cy="-65" r="3"/>
</svg>
