@import "stet/look";

/* The colors are a stage's: tungsten light on black drapes. */
@palette { color: #d9820b; gray: warm; buttons: ink }

:root { --radius: 8px }

h1 { letter-spacing: -0.02em }

/* The calendar needs more room than the look gives a page of text. */
.shell > main.flow { max-width: 88rem }
.shell > header { background: var(--background); color: var(--foreground) }
.brand svg { background: #f2ad45; color: #16120e }
.account { display: flex; align-items: center; gap: 0.5rem; color: inherit; text-decoration: none }
.deadline { display: flex; align-items: center; gap: 0.75rem }
.deadline p { flex: 1; max-width: none }
.columns { align-items: start }
aside.stack > button { width: 100% }
.list > li { flex-wrap: wrap; gap: 0.125rem 0.75rem }
.list > li > div { min-width: 10rem }
.list small { white-space: normal; overflow-wrap: anywhere }
.stats { margin-bottom: 1rem }
dialog.confirm p { white-space: pre-line }
.short-form { max-width: 28rem }

@media (width >= 64rem) {
  .shell > header { padding-inline: max(2.5rem, (100% - 83rem) / 2) }
}

.count {
  min-width: 1.125rem;
  padding-inline: 0.25rem;
  border-radius: 1rem;
  background: #f2ad45;
  color: #16120e;
  font-size: 0.6875rem;
  font-weight: 700;
  line-height: 1.125rem;
  text-align: center;
}

/* On a phone the links stack their icon and word, so the count sits on the icon's corner. */
@media (width < 45rem) {
  nav a:has(.count) { position: relative }
  .count { position: absolute; inset-block-start: 0.25rem; inset-inline-start: calc(50% + 0.5rem) }
}

.signed-out { visibility: hidden }

/* A mark shows a standing. What's only penciled in has a dashed edge, and what's firm is solid. */
.mark {
  --tint: light-dark(#7a7168, #a39a90);
  border: 1px dashed color-mix(in srgb, var(--tint) 80%, transparent);
  border-radius: 6px;
  background: color-mix(in srgb, var(--tint) 20%, var(--card));
  color: color-mix(in srgb, var(--tint) 35%, var(--foreground));
  text-decoration: none;
}

.mark svg { flex: none; width: 0.8125rem; height: 0.8125rem }
.mark.rank-1 { --tint: light-dark(#d9820b, #f2ad45) }
.mark.rank-2 { --tint: light-dark(#1f7fc4, #6ab6ee) }
.mark.rank-3 { --tint: light-dark(#8a5cd0, #b99af0) }
.mark.is-challenging { border: 2px solid var(--tint) }
.mark.is-challenged:not(.rival) { --tint: light-dark(#d92d20, #ff8a80); border: 2px solid var(--tint) }
.mark.is-booked { border: 1px solid transparent; background: #1b6e4f; color: white }
.mark.rival { background: color-mix(in srgb, var(--tint) 10%, var(--card)) }
.mark.rival.is-booked { background: light-dark(#d8d2cb, #48423c); color: var(--foreground) }
.mark.label { display: inline-flex; align-items: center; gap: 0.25rem; padding: 0.0625rem 0.5rem; font-size: 0.8125rem }

/* A tile is a mark for one day, with its date above its standing. */
.tile {
  display: grid;
  place-content: center;
  justify-items: center;
  gap: 0;
  min-height: 3rem;
  padding: 0.25rem 0;
  line-height: 1.3;
}

.tile small, .gap small { color: inherit; font-size: 0.6875rem; font-weight: 400; white-space: nowrap }
.tile b { display: flex; align-items: center; gap: 0.1875rem; font-size: 0.8125rem }

@media (width < 45rem) {
  .tile b { font-size: 0.6875rem }
  .tile.is-booked svg { display: none }
}
