.welcome { display: grid; grid-template-columns: 1.1fr 1fr; align-items: center; min-height: 100dvh }

/* The stripes along the top are a clapperboard's. */
.pitch {
  display: grid;
  align-content: center;
  align-self: stretch;
  gap: 2rem;
  padding: 5rem clamp(1.5rem, 6vw, 5rem) 3rem;
  color: var(--foreground);
  background:
    repeating-linear-gradient(120deg, #f5efe6 0 2.5rem, #16120e 2.5rem 5rem) top / 100% 2.25rem no-repeat,
    radial-gradient(circle at 15% 110%, #d9820b55, transparent 60%),
    #16120e;
}

.wordmark { display: flex; align-items: center; gap: 0.5rem; font-size: 1.125rem; font-weight: 650 }
.headline { font-size: clamp(1.75rem, 3.4vw, 3rem); font-weight: 700; line-height: 1.1; letter-spacing: -0.03em }
.headline em { color: #f6b24e; font-style: normal }
.pitch ol { display: grid; gap: 0.75rem; margin: 0; padding: 0; color: var(--muted-foreground) }
.pitch li { display: grid; grid-template-columns: 6rem 1fr; margin: 0 }
.pitch strong { color: var(--foreground) }

.sign-in { width: min(100%, 24rem); margin-inline: auto }
.sign-in-again { width: 26rem; border: 0; background: none; box-shadow: none }
.sign-in-again[open] { display: grid; gap: 1rem }
.sign-in-again > .row { order: -1 }
.sign-in-again::backdrop { background: var(--background) }

@media (width < 50rem) {
  .welcome { grid-template-columns: 1fr; align-content: start; gap: 1.5rem; padding-bottom: 1.5rem }
  .welcome .sign-in { width: min(100% - 2rem, 24rem) }
  .pitch { gap: 1rem; padding-block: 4rem 2rem }
  .pitch ol { display: none }
}
