<svg xmlns="http://www.w3.org/2000/svg" viewBox="0 0 32 32">
  <path d="M12 3h8a11 11 0 0 1 11 11v15H12A11 11 0 0 1 1 18v-4A11 11 0 0 1 12 3z" fill="#2560e0"/>
  <path d="M7 17q3-7 6 0t6 0 6 0" fill="none" stroke="#ffd95e" stroke-width="3" stroke-linecap="round"/>
</svg>
