.fact-name { display: flex; align-items: center; justify-content: space-between; gap: 4px; min-width: 0; padding-right: 10px; }
select { flex: none; width: 68px; height: 28px; min-height: 0; padding-block: 0; }

.levels { position: relative; align-items: end; height: 28px; border-radius: 4px; background: var(--muted); cursor: crosshair; touch-action: none; user-select: none; }
.levels.gauge { height: 44px; }
.bar { margin-right: 1px; border-radius: 3px 3px 0 0; background: light-dark(#c583b1, #94507f); }
.flag .bar { border-radius: 3px; }
.threshold { position: absolute; inset: auto 0 0; border-top: 1px dashed color-mix(in srgb, var(--foreground) 45%, transparent); }
output { position: absolute; right: 0; bottom: 100%; padding: 1px 8px; border-radius: 5px; background: var(--foreground); color: var(--background); font-size: 12px; }
