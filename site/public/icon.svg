<svg xmlns="http://www.w3.org/2000/svg" viewBox="0 0 32 32">
  <rect width="32" height="32" rx="7" fill="#11162a"/>
  <path d="M10 5v22M10 16h12v6" fill="none" stroke="#f6c560" stroke-width="3" stroke-linecap="round" stroke-linejoin="round"/>
  <path d="M17 24h10v5H17z" fill="#d95b45"/>
</svg>
