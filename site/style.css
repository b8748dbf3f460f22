@import "stet/look";

@palette { color: #3f7334; gray: warm }

:root {
  --radius: 10px;
  --font-size: 15px;
  --font-heading: "Iowan Old Style", "Palatino Linotype", Palatino, Georgia, "Liberation Serif", serif;
}

main section { border-top-color: var(--border) }
nav .count { padding-inline: 0.45em; border-radius: 1em; background: var(--primary); color: var(--primary-foreground); font-weight: 700 }
[popover] label { overflow-wrap: anywhere }
.bare-list { padding: 0; list-style: none }
.reading-width { max-width: 50rem }
.short-form { max-width: 30rem }
.short-form [role=combobox] { width: 100% }
.empty > .row { margin-block-end: 0.75rem }
form > p { margin-block: 0 }
.cards { display: grid; gap: 1rem; grid-template-columns: repeat(auto-fill, minmax(min(19rem, 100%), 1fr)); list-style: none; padding: 0 }

.sign-in { width: 100%; max-width: 24rem; margin-inline: auto }
.signed-out { visibility: hidden }
.sign-in-again { width: 26rem; border: 0; background: none; box-shadow: none }
.sign-in-again[open] { display: grid; gap: 1rem }
.sign-in-again > .row { order: -1 }
.sign-in-again::backdrop { background: var(--background) }
fieldset[name=code] { display: contents }
.covers-card { color: inherit; text-decoration: none }
.covers-card::after { content: ""; position: absolute; inset: 0 }
.card:has(.covers-card) { position: relative }
.card:has(.covers-card:hover) { border-color: var(--primary) }
.prose { white-space: pre-line; overflow-wrap: anywhere; max-width: 80ch }
.forecast { font-style: italic }
.page-title { display: flex; flex: 1 1 16rem; align-items: center; gap: 1rem; min-width: 0; overflow-wrap: anywhere }
.page-title h1, .stage-head h2, .crop-card h2 { margin: 0 }
.page-title p { margin: 0 }
h2 { font-family: var(--font-heading); font-size: 1.3rem }
dialog > h2 { margin-block-end: 1rem }

/* A long name in the top bar gives way, so that it doesn't make the page scroll sideways. */
.brand > span { display: -webkit-box; -webkit-box-orient: vertical; -webkit-line-clamp: 2; min-width: 3.25rem; overflow: hidden; overflow-wrap: anywhere }
.account { min-width: 4rem }
.account > button { max-width: 100% }
.own-name { max-width: 12rem; overflow: hidden; text-overflow: ellipsis }

@media (width < 53rem) {
  .own-name { display: none }
}

/* A milestone and its tasks. A stem runs down from each picture to the next. */
.stage { position: relative; display: grid; grid-template-columns: auto minmax(0, 1fr); gap: 0.5rem 1.25rem; align-items: center }
.stage:has(+ .stage)::before {
  content: "";
  position: absolute;
  inset: 5.5rem auto -1.25rem calc(2.5rem - 1px);
  border-inline-start: 2px dotted var(--input);
}
.stage-head { display: flex; flex-wrap: wrap; align-items: center; justify-content: space-between; gap: 0.5rem 1rem }
.stage-tasks { grid-column: 2; display: grid; gap: 0.75rem; margin: 0; padding: 0; list-style: none }
.task { display: grid; gap: 0.75rem; padding: 1rem 1.25rem }
.task > p { margin: 0 }
.task h3 { font-size: 1.05rem }
.task-head { display: flex; align-items: start; gap: 0.25rem }
.task-head > :first-child:not(hgroup) { margin-inline-end: 0.5rem }
.task-head > hgroup { flex: 1; min-width: 0; overflow-wrap: anywhere }

@media (width < 40rem) {
  .stage { --plant-size: 3.5rem; column-gap: 0.75rem }
  .stage:has(+ .stage)::before { display: none }
  .stage-tasks { grid-column: 1 / -1 }
}

/* A list in which each row is a link, with a line or two under it. */
.linked-list { --emblem-size: 2.25rem }
.linked-list > li > div { flex: 1 1 7rem; min-width: 0; overflow-wrap: anywhere }
.linked-list a { color: inherit; font-weight: 600; text-decoration: none }
.linked-list a:hover { text-decoration: underline }
.linked-list small { white-space: normal; display: -webkit-box; -webkit-box-orient: vertical; -webkit-line-clamp: 3; overflow: hidden }

/* What people write may be long, and have no spaces. It wraps, so that every column stays in view. */
.roster-table .wrap { min-width: 6.5rem; overflow-wrap: anywhere }

/* The search and the filter share a line on a phone, which leaves more room for rows. */
@media (width < 40rem) {
  .roster-tools > * { flex: 0 1 auto }
  .roster-tools > :has(input[type=search]), .roster-tools > input { flex: 1 1 8rem; width: auto }
}
