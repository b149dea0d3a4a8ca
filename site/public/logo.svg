<svg xmlns="http://www.w3.org/2000/svg" viewBox="0 0 24 24" fill="none" stroke-width="3.2" stroke-linecap="round">
  <path d="M8.5 2c0 5-5 4-5 10s5 5 5 10" stroke="#e4703a"/>
  <path d="M12 2v20" stroke="#2a9d8f"/>
  <path d="M15.5 2c0 5 5 4 5 10s-5 5-5 10" stroke="#6a7fdb"/>
</svg>
