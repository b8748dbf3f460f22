.month {
  display: grid;
  grid-template-columns: repeat(7, minmax(0, 1fr));
  gap: 1px;
  overflow: hidden;
  border: 1px solid var(--border);
  border-radius: var(--radius);
  background: var(--border);
}
.weekday { padding: 0.4rem 0.6rem; background: var(--muted); color: var(--muted-foreground); font-size: 0.85em; font-weight: 600 }
.day { display: flex; flex-direction: column; gap: 2px; min-height: 5.75rem; padding: 0.3rem; background: var(--card) }
.outside { background: var(--muted); color: var(--muted-foreground) }
time { display: grid; place-items: center; width: 1.6rem; height: 1.6rem; border-radius: 50%; font-size: 0.85em }
[aria-current] time { background: var(--primary); color: var(--primary-foreground); font-weight: 700 }

.entry, .legend > span { --ink: var(--warning); --paper: var(--warning-soft) }
.month .milestone, .legend > .milestone { --ink: var(--success); --paper: var(--success-soft) }
.month .late, .legend > .late { --ink: var(--destructive); --paper: var(--destructive-soft) }
.month .done, .legend > .done { --ink: var(--muted-foreground); --paper: var(--secondary) }

.entry {
  overflow: hidden;
  padding: 0.1rem 0.4rem;
  border-inline-start: 3px solid var(--ink);
  border-radius: 4px;
  background: var(--paper);
  color: var(--foreground);
  font-size: 0.85em;
  text-decoration: none;
  text-overflow: ellipsis;
  white-space: nowrap;
}
.entry.done { color: var(--muted-foreground); text-decoration: line-through }
.entry.forecast { border: 1px dashed var(--muted-foreground); background: none; color: var(--muted-foreground) }
/* The milestone is its last word, so it mustn't be cut short. */
.entry.expected { white-space: normal; overflow-wrap: anywhere }
.more { padding-inline: 0.4rem; font-size: 0.85em }
.legend { margin: 0; --gap: 0.25rem 1rem; font-size: 0.85em }
.legend > span::before { content: ""; display: inline-block; width: 0.6rem; height: 0.6rem; margin-inline-end: 0.4rem; border-radius: 50%; background: var(--ink) }
.legend > .forecast::before { border: 1px dashed var(--muted-foreground); background: none }

@media (width < 40rem) {
  .weekday { padding-inline: 0; text-align: center }
  .day { flex-flow: row wrap; align-content: start; justify-content: center; min-height: 3.5rem; padding: 0.2rem }
  time { margin-inline: calc(50% - 0.8rem) }
  .entry { width: 0.6rem; height: 0.6rem; padding: 0; border: 0; border-radius: 50%; background: var(--ink); font-size: 0 }
}
