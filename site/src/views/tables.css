p { margin: 0 0 8px; font-size: 13px; }
