<svg xmlns="http://www.w3.org/2000/svg" viewBox="0 0 32 32">
  <path fill="#ffcb47" d="M8 2h16a7 7 0 0 1 7 7v9a7 7 0 0 1-7 7h-7l-8 6v-6H8a7 7 0 0 1-7-7V9a7 7 0 0 1 7-7z"/>
  <path fill="#2a1b33" d="m16 6 2.2 5.2 5.6.5-4.3 3.7 1.3 5.5L16 18l-4.8 2.9 1.3-5.5-4.3-3.7 5.6-.5z"/>
</svg>
