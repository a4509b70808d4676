.box { cursor: pointer; outline: none; }
.lifted { opacity: 0.35; }
.halo { fill: none; stroke-width: 2.5; }
.box:hover .halo { stroke: color-mix(in srgb, var(--foreground) 20%, transparent); }
.box[aria-pressed="true"] .halo { stroke: var(--foreground); }
.box:focus-visible .halo { stroke: var(--foreground); stroke-dasharray: 5 3; }

.face { fill: var(--card); stroke: var(--wire); stroke-width: 1.25; }
.disc { fill: var(--sort); }
.glyph { color: white; }
.title { fill: var(--foreground); font-size: 14px; font-weight: 600; }
.caption { fill: var(--muted-foreground); font-size: 12px; }
.note { fill: light-dark(#8a3b74, #e3a3cf); font-size: 12px; }

.skipped .disc { opacity: 0.6; }
.skipped .title { fill: color-mix(in srgb, var(--foreground) 72%, var(--card)); }
.passed .face, .concluded .face, .remembered .face { stroke: var(--passed); }
.failed .face { stroke: color-mix(in srgb, var(--failed) 60%, transparent); }
.lit .face { fill: var(--lit-fill); stroke: var(--lit); stroke-width: 2.5; filter: drop-shadow(0 0 6px #ffb020a0); }

.unreachable .face { fill: color-mix(in srgb, var(--dead) 9%, var(--card)); stroke: var(--dead); stroke-dasharray: 5 4; }
.unreachable .disc { fill: var(--dead); }
.unreachable .caption { fill: var(--dead); }
.crowded .face { fill: color-mix(in srgb, var(--crowded) 10%, var(--card)); stroke: var(--crowded); }
.crowded .caption { fill: var(--crowded); }
.cut-off .face { fill: color-mix(in srgb, var(--cut-off) 9%, var(--card)); stroke: var(--cut-off); }
.cut-off .caption { fill: var(--cut-off); }

.mark > circle { fill: #23824a; stroke: var(--card); stroke-width: 2; }
.mark :global(svg) { stroke-width: 4; }
.failure { fill: var(--muted-foreground); stroke: var(--card); stroke-width: 5; stroke-linejoin: round; paint-order: stroke; font-size: 11px; font-weight: 700; text-anchor: end; }
.sort-test .failure { fill: var(--failed); }

@media (prefers-reduced-motion: no-preference) {
  .box { transition: transform 180ms ease-out; }
}
