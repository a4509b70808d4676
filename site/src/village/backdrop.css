@media (prefers-reduced-motion: no-preference) {
  .sun { transition: transform 450ms ease-in-out; }
}
