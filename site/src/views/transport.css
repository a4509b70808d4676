.transport { display: flex; align-items: center; gap: 4px; }
.play { width: 86px; }
.clock { min-width: 94px; white-space: nowrap; font-variant-numeric: tabular-nums; }
select { width: auto; }
