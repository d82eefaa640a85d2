<svg xmlns="http://www.w3.org/2000/svg" viewBox="0 0 32 32">
  <path d="M11 4q5 5 10 0l10 6-4 7-3-2v14H8V15l-3 2-4-7z" fill="#7a3558"/>
  <path d="M7 18h18v5H7z" fill="#f3cb52"/>
</svg>
