h2 { margin: 4px 0 0; font-size: 17px; }
ol, ul { display: grid; margin: 0; font-size: 13px; line-height: 1.35; }
ol { gap: 8px; padding-left: 18px; }
ul { gap: 5px; margin-top: auto; padding: 10px 0 12px; border-top: 1px solid var(--border); color: var(--muted-foreground); }
li { margin: 0; }
ul li { display: flex; align-items: center; gap: 8px; }

i { width: 24px; height: 13px; border: 1.5px solid; border-radius: 4px; }
.lit { background: var(--lit-fill); color: var(--lit); }
.passed { color: var(--passed); }
.failed { color: var(--failed); }
.crowded { color: var(--crowded); }
.cut-off { color: var(--cut-off); }
.unreachable { border-style: dashed; color: var(--dead); }
