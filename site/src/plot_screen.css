.list { --emblem-size: 2.25rem }
.list > li > div { min-width: 0; overflow-wrap: anywhere }
.list a { color: inherit; font-weight: 600; text-decoration: none }
.list a:hover { text-decoration: underline }
.list small { display: -webkit-box; -webkit-box-orient: vertical; -webkit-line-clamp: 2; overflow: hidden }
.badge { flex: none }
