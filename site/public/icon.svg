<svg xmlns="http://www.w3.org/2000/svg" viewBox="0 0 32 32"><path d="M3 6a3 3 0 0 1 3-3h10l13 13a3 3 0 0 1 0 4l-9 9a3 3 0 0 1-4 0L3 16z" fill="#17655a"/><circle cx="10.500" cy="10.500" r="2.500" fill="#fff"/></svg>
