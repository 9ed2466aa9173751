.mark { display: grid; flex: none; place-items: center; width: 2.25rem; height: 2.25rem }
.mark :global(svg) { width: 1rem; height: 1rem }

@media (width < 45rem) {
  li > div { flex-basis: calc(100% - 3rem) }
  li > div + :global(*) { margin-inline-start: 3rem }
}
