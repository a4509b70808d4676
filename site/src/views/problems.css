ul { display: grid; gap: 8px; margin: 0; padding: 0; outline: none; list-style: none; }

.finding { --tone: var(--muted-foreground); display: grid; gap: 4px; padding: 8px 10px; border-radius: 10px; background: color-mix(in srgb, var(--tone) 8%, var(--card)); overflow-wrap: anywhere; }
.dithering { --tone: var(--failed); }
.unreachable { --tone: var(--dead); }
.crowded { --tone: var(--crowded); }
.cut_off { --tone: var(--cut-off); }

header { display: flex; gap: 6px; }
header :global(svg) { flex: none; width: 16px; height: 16px; margin-top: 1px; color: var(--tone); }
h3 { margin: 0; font: 600 14px/1.3 var(--font-sans); }
.topic { color: var(--tone); }
p { margin: 0; font-size: 13px; line-height: 1.35; }
footer { display: flex; align-items: start; gap: 6px; margin-top: 2px; }
footer button { flex: none; }
footer .repair { flex: initial; height: auto; text-align: start; white-space: normal; }

.all-clear { display: flex; align-items: center; gap: 12px; margin-bottom: 8px; padding: 14px; border-radius: 10px; background: color-mix(in srgb, var(--passed) 12%, var(--card)); }
.all-clear :global(svg) { flex: none; width: 32px; height: 32px; color: var(--passed); }
