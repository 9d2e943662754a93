<svg xmlns="http://www.w3.org/2000/svg" viewBox="0 0 32 32">
  <circle cx="16" cy="16" r="14.5" fill="#3a1730" stroke="#f59ab5" stroke-width="3"/>
  <circle cx="16" cy="10" r="4.5" fill="#ff5c66"/>
  <circle cx="21.5" cy="19.5" r="4.5" fill="#ff5c66"/>
  <circle cx="10.5" cy="19.5" r="4.5" fill="#5b93f5"/>
</svg>
