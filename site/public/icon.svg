<svg xmlns="http://www.w3.org/2000/svg" viewBox="0 0 32 32">
  <g fill="#17808c"><circle cx="5" cy="11" r="4"/><circle cx="13" cy="15" r="4"/><circle cx="6" cy="20" r="4"/></g>
  <path d="M20 4v24" stroke="#8a857c" stroke-width="1.6" stroke-linecap="round"/>
  <g fill="#e08a1e"><circle cx="27" cy="11.5" r="4"/><circle cx="27" cy="20.5" r="4"/></g>
</svg>
