#board { display: block; width: 100%; height: 100%; user-select: none; }

.hint { fill: var(--muted-foreground); font-size: 16px; text-anchor: middle; }
.tray { fill: color-mix(in srgb, var(--foreground) 5%, transparent); stroke: var(--border); }

.wire { color: var(--wire); }
.wire path { fill: none; stroke: currentColor; stroke-width: 2; stroke-linecap: round; stroke-linejoin: round; }
.wire circle { fill: var(--card); stroke: currentColor; stroke-width: 1.5; }
.wire text { fill: var(--foreground); font-size: 11px; font-weight: 600; text-anchor: middle; }
.wire.lit { color: var(--lit); }
.wire.lit path { stroke-width: 3.5; }

.socket { fill: var(--primary-text); opacity: 0.25; pointer-events: none; }
.socket.whole { opacity: 0; }
.socket.aimed { stroke: var(--primary-text); stroke-width: 3; opacity: 1; }
.socket.whole.aimed { fill-opacity: 0.2; }

.held {
  position: fixed;
  z-index: 10;
  display: flex;
  align-items: center;
  gap: 6px;
  margin: 12px;
  padding: 6px 12px 6px 7px;
  border-radius: 9px;
  background: var(--card);
  box-shadow: 0 6px 20px #0005;
  font-weight: 600;
  pointer-events: none;
}
