<svg xmlns="http://www.w3.org/2000/svg" viewBox="-13 -13 26 26"><path fill="#e0405a" d="M0 10C-22-4-8-17 0-6C8-17 22-4 0 10Z"/></svg>
