<svg xmlns="http://www.w3.org/2000/svg" viewBox="0 0 32 32"><rect width="32" height="32" rx="7" fill="#123a66"/><g fill="none" stroke-width="3" stroke-linecap="round" stroke-linejoin="round"><path d="M5 16l7-8h8l7 8" stroke="#f4f8ff"/><path d="M5 16l7 8h8l7-8" stroke="#ffd447"/></g></svg>
