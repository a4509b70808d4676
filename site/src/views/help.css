.help { width: min(1200px, 100vw - 24px); max-width: none; }
header { display: flex; align-items: center; justify-content: space-between; }
h2 { margin: 0; }
.topics { display: grid; grid-template-columns: repeat(auto-fit, minmax(240px, 1fr)); gap: 12px 28px; margin-top: 14px; }
h3 { margin: 0 0 8px; }
section p { margin: 0 0 8px; font-size: 13px; }
section :global(.sort-disc) { vertical-align: middle; }
