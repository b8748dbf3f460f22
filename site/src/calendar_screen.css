.when { flex: 0 0 5.75rem; color: var(--muted-foreground); scroll-margin-top: 6rem }
.forecast { color: var(--muted-foreground) }
.linked-list > li:has(.forecast) a { font-weight: 400 }

/* On a phone a forecast has a line of its own, under its title. */
@media (width < 40rem) {
  .linked-list > li:has(.forecast) { row-gap: 0 }
  .forecast { flex: 0 0 calc(100% - 6.5rem); margin-inline-start: auto }
}
