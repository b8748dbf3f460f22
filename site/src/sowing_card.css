.sowing-card { display: grid; gap: 1rem; --plant-size: 4.25rem }
h3 { display: flex; align-items: center; justify-content: space-between; gap: 0.5rem; margin: 0; font-size: 1.1rem; overflow-wrap: anywhere }
.track { display: grid; grid-template-columns: repeat(3, 1fr); column-gap: 0.5rem; margin: 0; padding: 0; list-style: none }
.track li { display: grid; align-content: start; justify-items: center; gap: 0.15rem; margin: 0; font-weight: 600 }
.track small { font-weight: 400; text-align: center }
.row { gap: 1rem }
.row label { flex: 1; gap: 0.25rem }
progress { width: 100% }

/* The card's link covers the rest of it. */
button { position: relative; z-index: 1 }
