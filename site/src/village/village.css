.village { flex: none; margin: 0; border-bottom: 1px solid var(--border); background: var(--card); }
svg { display: block; width: 100%; }

figcaption { display: flex; align-items: center; gap: 6px; height: 34px; padding: 0 12px; font-size: 13px; white-space: nowrap; }
figcaption span { overflow: hidden; text-overflow: ellipsis; }
figcaption span + span::before { content: "→"; margin-right: 6px; color: var(--muted-foreground); }
.stopped { color: var(--failed); }
.finished { color: var(--passed); }

@media (prefers-reduced-motion: no-preference) {
  .moving { transition: transform 450ms ease-in-out; }
  .fading { transition: opacity 450ms; }
}

@media (min-width: 601px) and (max-width: 1000px) {
  .village { display: flex; align-items: center; }
  svg { flex: none; width: 360px; }
  figcaption { min-width: 0; }
}
