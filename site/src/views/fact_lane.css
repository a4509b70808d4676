.fact-name, .levels { --painting: light-dark(#6d2c5d, #edb9de); }

.fact-name { display: flex; align-items: center; justify-content: space-between; gap: 4px; min-width: 0; padding-right: 10px; }
select { flex: none; width: 68px; height: 28px; min-height: 0; padding-block: 0; }
select.departed { border-color: var(--painting); color: var(--muted-foreground); }
b { margin-left: auto; padding: 0 5px; border-radius: 4px; background: light-dark(#e6c3dc, #94507f); font-size: 12px; }

.levels { position: relative; align-items: end; height: 28px; border-radius: 4px; background: var(--muted); cursor: crosshair; touch-action: pan-y pinch-zoom; user-select: none; }
.levels.gauge { height: 44px; }
.bar { margin-right: 1px; border-radius: 3px 3px 0 0; background: light-dark(#c583b1, #94507f); }
.flag .bar { border-radius: 3px; }
.painted { position: absolute; inset: auto 1px 0 0; min-height: 2px; border: 1px solid var(--painting); border-radius: 3px 3px 0 0; opacity: 0.75; }
.flag .painted { border-radius: 3px; }
.shift { position: absolute; top: -2px; left: calc(50% - 5px); width: 9px; height: 9px; border: 1px solid var(--card); background: light-dark(#c2611f, #f59a56); rotate: 45deg; }
.threshold { position: absolute; inset: auto 0 0; border-top: 1px dashed color-mix(in srgb, var(--foreground) 45%, transparent); }
output { position: absolute; right: 0; bottom: 100%; padding: 1px 8px; border-radius: 5px; background: var(--foreground); color: var(--background); font-size: 12px; }
