<svg xmlns="http://www.w3.org/2000/svg" viewBox="0 0 32 32"><rect width="32" height="32" rx="7" fill="#10152a"/><path d="M18 3 7 18h7l-1 11 12-16h-8z" fill="#ffd84d"/></svg>
