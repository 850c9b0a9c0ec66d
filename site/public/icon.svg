<svg xmlns="http://www.w3.org/2000/svg" viewBox="0 0 32 32"><rect width="32" height="32" rx="7" fill="#1d4a41"/><path d="M7 25 20 12" stroke="#fff" stroke-width="2" stroke-linecap="round"/><circle cx="21.5" cy="10.5" r="4.5" fill="#f4c84a"/></svg>
