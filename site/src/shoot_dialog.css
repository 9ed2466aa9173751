.shoot { width: 42rem; padding-bottom: 0 }
.skeleton { height: 12rem; margin-bottom: 1.5rem }
li label { margin: 0; font-weight: 600 }
li > .days { flex-basis: 100%; margin-top: 0.5rem; overflow: visible }

/* The buttons stay in view, however many stages there are to scroll through. */
footer {
  position: sticky;
  bottom: 0;
  display: flex;
  flex-wrap: wrap;
  justify-content: end;
  gap: 0.5rem;
  padding-block: 0.75rem 1rem;
  background: var(--card);
}

footer p { flex-basis: 100%; margin: 0 }

/* A week needs nearly all of a phone's width. */
@media (width < 45rem) {
  .shoot { max-width: calc(100vw - 0.5rem); padding-inline: 0.625rem }
}
