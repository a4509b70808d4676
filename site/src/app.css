.studio { display: flex; flex-direction: column; height: 100dvh; }
main { flex: 1; min-height: 0; }

.editor { display: grid; grid-template: minmax(0, 1fr) / minmax(0, 1fr) 232px; gap: 1px; height: 100%; background: var(--border); }
.drawing { display: flex; flex-direction: column; background: radial-gradient(var(--border) 1px, transparent 1.2px) 0 0 / 18px 18px var(--paper); }
.canvas { flex: 1; min-height: 0; }
.sidebar { display: flex; flex-direction: column; height: 100%; }

.stacked { display: grid; grid-template-columns: minmax(0, 1fr); gap: 1px; background: var(--border); }
.stacked .canvas { flex: none; height: min(80vw, 480px); }

@media (max-width: 1000px) {
  .studio { height: auto; }
}
