.attempts a { padding: 0.3rem 0.8rem; border: 1px solid var(--border); border-radius: 2rem; color: var(--muted-foreground); text-decoration: none }
.attempts a:hover { border-color: var(--primary) }
.attempts a[aria-current] { border-color: var(--primary); background: var(--selected); color: var(--primary-text); font-weight: 600 }
.stall p { margin: 0 }
