<svg xmlns="http://www.w3.org/2000/svg" viewBox="0 0 32 32">
  <rect width="32" height="32" rx="7" fill="#f6f2e9"/>
  <path d="M4 4h24v8h-8v8h-8v8H4z" fill="#1f6f78"/>
  <circle cx="23" cy="24" r="3.5" fill="none" stroke="#cf2e2e" stroke-width="2"/>
</svg>
