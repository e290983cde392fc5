<svg xmlns="http://www.w3.org/2000/svg" viewBox="0 0 32 32">
  <circle cx="16" cy="16" r="14.5" fill="#0b1122" stroke="#ffbf66" stroke-width="3"/>
  <path d="M19 5L9 18h6l-2 9l10-13h-6z" fill="#8fd3ff"/>
</svg>
