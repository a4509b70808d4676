.fact-name { display: flex; align-items: center; justify-content: space-between; gap: 4px; min-width: 0; padding-right: 10px; }

.levels { align-items: end; height: 28px; overflow: hidden; border-radius: 6px; background: var(--muted); }
.levels.gauge { height: 44px; }
.bar { margin-right: 1px; border-radius: 3px 3px 0 0; background: light-dark(#c583b1, #94507f); }
