.challenge { display: grid; grid-template-columns: 15rem 1fr; padding: 0; overflow: hidden }
.challenge > * { margin: 0 }
.challenge > .stack { --gap: 0.75rem; padding: 1.25rem 1.5rem }
.status { white-space: normal }
.dates { display: inline-block; font-weight: 600 }

/* The countdown is drawn as a clapperboard. */
.slate {
  --stripe: #f5efe6;
  display: grid;
  place-content: center;
  justify-items: center;
  padding: 2.25rem 1rem 1.25rem;
  color: #f5efe6;
  background:
    repeating-linear-gradient(120deg, var(--stripe) 0 1.25rem, #16120e 1.25rem 2.5rem) top / 100% 1.125rem no-repeat,
    #16120e;
}

.urgent .slate { --stripe: #ff7a6b }
.slate small { color: inherit; font-size: 0.6875rem; letter-spacing: 0.1em; text-transform: uppercase }
.slate b { color: var(--stripe); font-size: 1.625rem; font-variant-numeric: tabular-nums }
.slate time { font-size: 0.75rem; opacity: 0.8 }

@media (width < 45rem) {
  .challenge { grid-template-columns: 1fr }
  .challenge > .stack { padding: 1rem }
}
