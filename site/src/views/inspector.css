.inspector { display: flex; flex-direction: column; gap: 10px; padding: 8px 14px 0; overflow: auto; scroll-padding-bottom: 80px; outline: none; background: var(--card); }
header, footer, h2 { display: flex; align-items: center; justify-content: space-between; gap: 8px; }
h2 { margin: 0; font-size: 17px; }

/* Its height is steady, so that the fields below don't jump about while a situation plays. */
.why { flex: none; min-height: 86px; margin: 0; padding: 8px 10px; border-radius: 8px; background: var(--muted); font-size: 13px; line-height: 1.35; overflow-wrap: anywhere; }

footer { position: sticky; bottom: 0; margin-top: auto; padding: 4px 0; background: var(--card); border-top: 1px solid var(--border); }
