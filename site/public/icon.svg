<svg xmlns="http://www.w3.org/2000/svg" viewBox="0 0 32 32">
  <path d="M16 0l14 8v16l-14 8-14-8V8z" fill="#175468"/>
  <path d="M7 9l3 4h12l3-4M5 23l3-5h16l3 5" fill="none" stroke="#ffcb47" stroke-width="1.6"/>
  <circle cx="16" cy="8.5" r="3" fill="#ffcb47"/>
  <ellipse cx="16" cy="18" rx="6" ry="8" fill="#ffcb47" stroke="#14100c"/>
  <path d="M16 10v16" stroke="#14100c"/>
</svg>
