/* The padding keeps the check mark clear of the date, even when a year makes the tile taller. */
.tile { position: relative; min-height: 4rem; height: auto; padding-block: 0.9375rem }
.tile:disabled { opacity: 1; cursor: default }
.tile[aria-pressed=false]:enabled { background: none }

.tile[aria-pressed=true]::after {
  content: "✓" / "";
  position: absolute;
  inset: 0.1875rem 0.1875rem auto auto;
  width: 0.875rem;
  border-radius: 50%;
  background: var(--foreground);
  color: var(--background);
  font-size: 0.5625rem;
  line-height: 0.875rem;
  text-align: center;
}

@media (width < 45rem) {
  .card { padding: 0.75rem }
}
