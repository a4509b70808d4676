.buttons { display: flex; }

.fact { flex: initial; min-width: 0; padding-inline: 8px; color: var(--foreground); }
.fact span { overflow: hidden; text-overflow: ellipsis; white-space: nowrap; }
.fact :global(svg) { width: 11px; height: 11px; color: var(--muted-foreground); }
