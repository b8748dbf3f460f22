.when { flex: 0 0 5.75rem; color: var(--muted-foreground); scroll-margin-top: 6rem }
