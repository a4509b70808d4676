#board { display: block; width: 100%; height: 100%; user-select: none; }

.tray { fill: color-mix(in srgb, var(--foreground) 5%, transparent); stroke: var(--border); }

.wire { color: var(--wire); }
.wire path { fill: none; stroke: currentColor; stroke-width: 2; stroke-linecap: round; stroke-linejoin: round; }
.wire circle { fill: var(--card); stroke: currentColor; stroke-width: 1.5; }
.wire text { fill: var(--foreground); font-size: 11px; font-weight: 600; text-anchor: middle; }
.wire.lit { color: var(--lit); }
.wire.lit path { stroke-width: 3.5; }
