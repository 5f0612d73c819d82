<svg xmlns="http://www.w3.org/2000/svg" viewBox="-30 -30 60 60"><path d="M-27-2 14-19Q26-15 27-6Z" fill="#e3a52b"/><path d="M-27-2 27-6V16L-27 18Z" fill="#f9cf55"/><circle cx="-14" cy="8" r="4" fill="#d99a22"/><circle cx="14" cy="7" r="5" fill="#d99a22"/></svg>
