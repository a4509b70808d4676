@import "stet/look";

@palette { color: #2f6f5e; gray: warm }

:root {
  --font-size: 14px;
  --spacing: 3.5px;
  --font-heading: "Iowan Old Style", "Palatino Linotype", Palatino, Georgia, serif;

  --paper: light-dark(#f7f3e9, #171613);
  --wire: light-dark(#b9b09c, #5b564b);
  --lit: light-dark(#d98200, #ffb937);
  --lit-fill: light-dark(#ffedbd, #4b3710);
  --passed: light-dark(#23824a, #5ccb8a);
  --failed: light-dark(#c43d32, #ff8478);
  --dead: light-dark(#7149b8, #bb9df5);
  --crowded: light-dark(#1c6fb0, #74bdf5);
  --cut-off: light-dark(#b8267d, #f78fcb);
}

.sort-priority { --sort: #3e5c9a; }
.sort-sequence { --sort: #2a7f86; }
.sort-test { --sort: #a04f87; }
.sort-action { --sort: #c2611f; }
.sort-wait { --sort: #76705f; }

.sort-disc { display: inline-grid; flex: none; place-items: center; width: 20px; height: 20px; border-radius: 50%; background: var(--sort); color: white; }
.sort-disc svg { width: 12px; height: 12px; color: white; }

/* Each lane of the timeline has a column for each tick. */
.lane { display: grid; grid-template-columns: repeat(40, minmax(0, 1fr)); grid-template-rows: 100%; }
