.messages { display: grid; gap: 0.5rem; margin: 0; padding: 0; list-style: none }
.messages > li { display: flex; gap: 0.75rem; padding: 0.75rem; border-radius: var(--radius); background: var(--muted) }
.messages > .accepted { background: var(--success-soft) }
.messages > .sent-back { background: var(--warning-soft) }
.messages > li > div { display: grid; gap: 0.25rem; min-width: 0; align-content: center }
.messages p { margin: 0 }
.byline { font-size: 0.9em }
.byline strong { color: var(--foreground) }
.thumbnail { justify-self: start; cursor: zoom-in }
.thumbnail img { display: block; max-width: 100%; height: 10rem; border-radius: calc(var(--radius) / 2); object-fit: cover }
.enlarged { width: min(56rem, 94vw); max-width: none }
.enlarged img { width: 100%; max-height: 72dvh; object-fit: contain }
