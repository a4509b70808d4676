.report { display: flex; flex: 1; flex-direction: column; min-height: 0; background: var(--card); }
.report :global([role="tablist"]) { flex: none; padding-inline: 12px; }
.scroller { flex: 1; margin: 0; padding: 10px 12px; overflow: auto; }
.scroller :global(:is(th, td)) { height: 32px; padding: 0 6px; font-size: 13px; }
