.question { display: flex; flex-wrap: wrap; align-items: center; gap: 0.75rem 1rem; margin: 0; --emblem-size: 2.75rem }
.question > hgroup { flex: 1 1 12rem; min-width: 0; overflow-wrap: anywhere }
.question > hgroup > h2 { margin: 0; font-size: 1.15rem }
