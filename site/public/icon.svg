<svg xmlns="http://www.w3.org/2000/svg" viewBox="0 0 32 32"><rect width="32" height="32" rx="4" fill="#22304a"/><path d="M4 4h13v11H4zM4 18h24v10H4z" fill="#f7f0df"/><path d="M20 4h8v11h-8z" fill="#d9483b"/></svg>
