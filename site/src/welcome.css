.welcome { display: grid; gap: 2rem 5rem; align-content: center; max-width: 62rem; min-height: 100dvh; margin-inline: auto; padding: 2rem 1.25rem }
h1 { margin: 0; font-size: clamp(2.2rem, 5vw, 3.2rem); line-height: 1.05 }
.lead { margin: 0; font-size: 1.2rem }
li { display: flex; align-items: center; gap: 1rem; margin: 0; font-size: 1.05rem; --plant-size: 4.5rem }

@media (width >= 52rem) {
  .welcome { grid-template-columns: 1fr 24rem }
  .welcome > :global(.sign-in) { grid-area: 1 / 2 / 3; align-self: center }
}
