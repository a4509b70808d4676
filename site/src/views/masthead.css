.masthead { display: flex; flex-wrap: wrap; align-items: center; gap: 2px 4px; padding: 7px 12px; background: #1f3d35; }
h1 { display: flex; align-items: center; gap: 8px; margin: 0 auto 0 0; color: #fbf4e2; font-size: 18px; letter-spacing: 0; }
h1 :global(svg) { width: 22px; height: 22px; color: #ffc452; }
.ghost { color: #e9efe6; }
.alert { margin: 0; border-radius: 0; }

@media (max-width: 600px) {
  h1 { width: 100%; }
  .ghost { padding-inline: 6px; }
  .ghost :global(svg) { display: none; }
}
