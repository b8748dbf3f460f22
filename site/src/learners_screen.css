.list > li > div { min-width: 0; overflow-wrap: anywhere }

/* On a phone, all of this is kept short so that the first row shows without scrolling. */
@media (width < 40rem) {
  header { flex-flow: row nowrap; align-items: center }
  header > hgroup { flex: 1 1 auto }
  header > .button { flex: none }
  .stats { grid-template-columns: repeat(4, 1fr); column-gap: 0.75rem; margin-block: 0.75rem }
  .stats dt { font-size: 0.85em; line-height: 1.2; max-width: min-content }
  .stats dd { font-size: 1.5rem }
}
