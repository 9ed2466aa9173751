.week-grid { display: grid; gap: 0.25rem }
.week { display: grid; grid-template-columns: repeat(7, minmax(0, 1fr)); gap: 0.25rem }
.week > small { font-size: 0.75rem; color: var(--muted-foreground); text-align: center }

.gap {
  display: grid;
  place-content: center;
  justify-items: center;
  border-radius: 6px;
  background: color-mix(in srgb, var(--foreground) 3%, transparent);
  color: color-mix(in srgb, var(--muted-foreground) 70%, transparent);
  line-height: 1.3;
}
