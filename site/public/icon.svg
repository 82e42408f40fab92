<svg xmlns="http://www.w3.org/2000/svg" viewBox="0 0 32 32"><rect width="32" height="32" rx="7" fill="#1f6470"/><g fill="#fffaf0"><circle cx="16" cy="11.5" r="3"/><circle cx="24" cy="7" r="3"/><circle cx="16" cy="20.5" r="3"/><circle cx="24" cy="25" r="3"/></g><circle cx="8" cy="16" r="4" fill="#ffd166"/></svg>
