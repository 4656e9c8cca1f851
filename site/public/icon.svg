<svg xmlns="http://www.w3.org/2000/svg" viewBox="0 0 32 32"><path d="M16 2 1 15h4v15h22V15h4z" fill="#24594f"/><g fill="#fbf6ec"><circle cx="16" cy="16" r="3.5"/><path d="M10 30v-3a6 6 0 0 1 12 0v3z"/></g></svg>
