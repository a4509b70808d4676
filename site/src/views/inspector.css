.inspector { display: flex; flex-direction: column; gap: 10px; padding: 8px 14px; overflow: auto; outline: none; background: var(--card); }
header, footer, h2 { display: flex; align-items: center; justify-content: space-between; gap: 8px; }
h2 { font-size: 17px; }
footer { margin-top: auto; padding-top: 6px; border-top: 1px solid var(--border); }
