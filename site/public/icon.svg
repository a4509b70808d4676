<svg xmlns="http://www.w3.org/2000/svg" viewBox="0 0 32 32"><rect width="32" height="32" rx="7" fill="#1f3d35"/><path fill="#ffc452" d="M16 5l9 3v8q0 8-9 12q-9-4-9-12V8z"/></svg>
