.mark { display: grid; flex: none; place-items: center; width: 2.25rem; height: 2.25rem }
.mark :global(svg) { width: 1rem; height: 1rem }
