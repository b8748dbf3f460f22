.learner { display: inline-flex; align-items: center; gap: 0.6rem }
.learner > a { min-width: 4.75rem }
.standing > small { display: block; margin-block-start: 0.2rem; white-space: normal }
.roster { display: grid; grid-template-columns: minmax(0, 1fr); gap: 1rem }

@media (width < 40rem) {
  .roster { gap: 0.25rem }
}
