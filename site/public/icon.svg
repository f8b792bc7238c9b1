<svg xmlns="http://www.w3.org/2000/svg" viewBox="-40 -40 80 80"><rect x="-40" y="-40" width="80" height="80" rx="12" fill="#17151a"/><path d="M-13 26V-26H0C19-26 19 2 0 2H-13M1 2L15 26" fill="none" stroke="#ff6a55" stroke-width="9" stroke-linecap="round" stroke-linejoin="round"/></svg>
