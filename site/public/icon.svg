<svg xmlns="http://www.w3.org/2000/svg" viewBox="-35 -38 70 70">
  <path d="M0 21l-5 8h10ZM0 24C-14 22-27 6-27-9A27 27 0 0 1 27-9C27 6 14 22 0 24Z" fill="#ffcf3f" stroke="#3a2449" stroke-width="3"/>
  <path d="M4-23L-10-3H-2L-5 13L10-9H2Z" fill="#3a2449"/>
</svg>
