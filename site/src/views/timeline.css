.timeline { --label-width: 224px; display: flex; flex-direction: column; height: 100%; outline: none; background: var(--card); }
header { display: flex; flex-wrap: wrap; align-items: center; gap: 4px 16px; padding: 8px 12px 4px; }
.situations { display: flex; flex: 1 1 300px; align-items: center; gap: 10px; min-width: 0; }
.situations :global([role="tablist"]) { flex-wrap: wrap; row-gap: 0; min-width: 0; }
.scroller { flex: 1; overflow: auto; margin: 0; padding: 0 12px 8px; }

.lanes { position: relative; display: grid; grid-template-columns: var(--label-width) minmax(0, 1fr); row-gap: 4px; }
.lane-name { align-self: center; padding-left: 8px; color: var(--muted-foreground); }

.ruler { position: relative; height: 24px; align-items: center; font-size: 11px; text-align: center; }
.ruler span { justify-self: center; min-width: 17px; line-height: 20px; font-weight: 600; }
.ruler .minor { color: var(--muted-foreground); font-size: 10px; font-weight: 400; }
.ruler .now { border-radius: 5px; background: var(--foreground); color: var(--background); font-weight: 600; }
.ruler input { position: absolute; inset: 0; width: 100%; height: 100%; min-height: 0; margin: 0; opacity: 0; cursor: ew-resize; }
.ruler:has(:focus-visible) { outline: 2px solid var(--ring); border-radius: 5px; }

.ribbon { height: 34px; border-radius: 6px; background: var(--muted); }
.turn {
  display: block;
  min-width: 0;
  min-height: 0;
  margin-right: 1px;
  padding: 0 0 0 3px;
  overflow: hidden;
  border-radius: 6px;
  background-color: light-dark(oklch(86% 0.09 var(--hue)), oklch(44% 0.09 var(--hue)));
  font-size: 11px;
  line-height: 1;
  text-overflow: ellipsis;
  white-space: normal;
}
.turn.interrupted { border-right: 3px solid var(--failed); border-radius: 6px 0 0 6px; }
.turn.dithering { background-image: repeating-linear-gradient(135deg, transparent 0 4px, #0003 4px 6px); }

.overlay { position: absolute; inset: 24px 0 -2px var(--label-width); pointer-events: none; }
.playhead { border: 1px solid color-mix(in srgb, var(--foreground) 40%, transparent); border-radius: 5px; background: color-mix(in srgb, var(--foreground) 11%, transparent); }

@media (max-width: 1200px) {
  .ruler .minor:not(.now) { visibility: hidden; }
}

/* On a phone, each lane has the whole width, with its name above it. */
@media (max-width: 600px) {
  .timeline { --label-width: 0px; }
  .lanes { grid-template-columns: minmax(0, 1fr); }
  .lane-name { display: none; }
  .add-fact { order: 1; }
  .overlay { bottom: 30px; }
}
