/* Three columns keep Save in view on a laptop. */
@media (width >= 48rem) {
  :global(dialog):has(.fields) { width: 38rem; max-width: none; }
  .fields { grid-template-columns: repeat(3, minmax(0, 1fr)); }
}
