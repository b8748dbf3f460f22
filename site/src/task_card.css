.is-waiting, .is-left_undone { background: none; border-style: dashed; box-shadow: none }
.is-late { border-color: var(--destructive) }
.task { scroll-margin-top: 5rem }
