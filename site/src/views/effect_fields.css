section { display: grid; gap: 6px; outline: none; }
h3 { margin: 0; font: 500 14px var(--font-sans); }
section > button { justify-self: start; }

.effect { display: grid; grid-template-columns: minmax(0, 1fr) 36px 28px; gap: 4px; padding: 5px; border-radius: 8px; background: var(--muted); }
select { width: 100%; min-width: 0; height: 28px; min-height: 0; padding-block: 0; }
.subject, .amount { grid-column: span 2; }
.effect :global(button) { width: 28px; min-width: 0; height: 28px; min-height: 0; }
