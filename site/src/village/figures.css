.mutter { fill: #2b2118; font-size: 11px; font-weight: 600; text-anchor: middle; }

/* A limb rests at --from, and swings to --to and back while a situation plays. */
.leg, .arm { rotate: var(--from, 0deg); }
.leg { transform-origin: 0 -17px; }
.arm { transform-origin: 1px -33px; }

:is([data-pose="patrol"], [data-pose="walk"], [data-pose="flee"], [data-pose="fight"]) .back { --from: 22deg; --to: -22deg; }
:is([data-pose="patrol"], [data-pose="walk"], [data-pose="flee"], [data-pose="fight"]) .front { --from: -22deg; --to: 22deg; }
:is([data-pose="snack"], [data-pose="dine"]) .arm { --from: -10deg; --to: -42deg; }
:is([data-pose="ring"], [data-pose="talk"], [data-pose="flee"]) .arm { --from: -70deg; --to: -20deg; }
[data-pose="fight"] .arm { --from: 80deg; --to: 40deg; translate: 9px -3px; }
[data-pose="fight"] .body, [data-pose="flee"] .body { rotate: 10deg; }
[data-pose="sleep"] .body { rotate: -90deg; translate: 30px -9px; }

@media (prefers-reduced-motion: no-preference) {
  .body { transition: rotate 300ms, translate 300ms; }
  .playing .leg, .playing .arm { animation: swing 300ms ease-in-out infinite alternate; }
}

@keyframes swing {
  to { rotate: var(--to, 0deg); }
}
