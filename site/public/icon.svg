<svg xmlns="http://www.w3.org/2000/svg" viewBox="0 0 32 32"><path d="M8 2.1h16L32 16l-8 13.9H8L0 16z" fill="#f0bd55"/></svg>
