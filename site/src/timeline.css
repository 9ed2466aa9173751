/* With many stages this scrolls by itself, so that the dates stay in view. */
.timeline {
  max-height: calc(100dvh - var(--look-bars) - 2rem);
  overflow: auto;
  isolation: isolate;
  border: 1px solid var(--border);
  border-radius: 12px;
  background: var(--card);
}

.sheet { --name-width: 12rem; --sheet-width: 68rem; min-width: var(--sheet-width) }
.band { display: grid; grid-template-columns: var(--name-width) 1fr }
.band:first-child { position: sticky; top: 0; z-index: 3; background: var(--card) }
.band + .band { border-top: 1px solid var(--border) }
.dates, .lanes { display: grid; grid-template-columns: repeat(28, minmax(0, 1fr)) }

.stage-name {
  position: sticky;
  inset-inline-start: 0;
  z-index: 2;
  display: grid;
  grid-template-columns: minmax(0, 1fr) auto;
  align-items: center;
  gap: 0.375rem;
  padding-inline: 0.875rem 0.375rem;
  border-inline-end: 1px solid var(--border);
  background: var(--card);
}

.stage-name strong { display: block; line-height: 1.25; overflow-wrap: anywhere }
.stage-name small { display: block; overflow: hidden; font-size: 0.75rem; text-overflow: ellipsis; white-space: nowrap }
.stage-name small:not(.warning) { color: var(--muted-foreground) }
.ranks { display: grid; grid-auto-rows: 1fr; align-self: stretch; align-items: center; padding-block: 0.375rem; font-size: 0.625rem; color: var(--muted-foreground) }

.week { grid-column: span 7; padding: 0.5rem 0.5rem 0.25rem; font-size: 0.75rem; font-weight: 650; letter-spacing: 0.05em; text-transform: uppercase }
.date { display: grid; justify-items: center; padding-block: 0.25rem }
.date small { font-size: 0.625rem; color: var(--muted-foreground) }
.date b { width: 1.5rem; border-radius: 50%; font-size: 0.8125rem; font-weight: 550; line-height: 1.5rem; text-align: center }
.today b { background: var(--foreground); color: var(--background) }
.weekend { background: color-mix(in srgb, var(--foreground) 4%, transparent) }

.lanes { grid-template-rows: repeat(3, minmax(1.75rem, 1fr)); padding-block: 0.375rem; user-select: none }
.slot { grid-row: 1 / -1; margin-block: -0.375rem; border-inline-end: 1px solid color-mix(in srgb, var(--border) 55%, transparent) }
.slot.past { background: color-mix(in srgb, var(--foreground) 8%, transparent) }
.slot.open { cursor: cell }
.slot.open:hover { background: color-mix(in srgb, var(--primary-text) 10%, transparent) }
.slot.open.dragged { background: color-mix(in srgb, var(--primary-text) 25%, transparent) }

/* A drag goes through the bars to the days under them. */
.bar { display: grid; min-width: 0; padding: 2px; pointer-events: none }
.lanes:not(.dragging) .bar > a { pointer-events: auto }
.bar > a:hover { box-shadow: 0 1px 4px #0004 }
.bar > .mark { display: flex; align-items: center; gap: 0.25rem; min-width: 0; padding-inline: 0.375rem; font-size: 0.75rem }
.bar > .mark > span { overflow: hidden; text-overflow: ellipsis; white-space: nowrap }
.bar > .is-booked { flex-direction: column; justify-content: center; font-weight: 600 }
.bar > .is-booked > span { max-width: 100%; max-height: 2.6em; line-height: 1.3; text-align: center; white-space: normal }

/* The lane already gives the rank, and a manager needs the room for names. */
.names-only .bar b { display: none }

/* On a producer's calendar, one day has room for an icon or a rank, and no more. */
.timeline:not(.names-only) .one-day > .mark { padding-inline: 0.125rem }
.timeline:not(.names-only) .one-day > .mark > span { text-overflow: clip; word-spacing: 2rem }
.timeline:not(.names-only) .one-day > .mark:not(.is-penciled, .is-behind_challenge) { justify-content: center }
.timeline:not(.names-only) .one-day > .mark:not(.is-penciled, .is-behind_challenge) > span { display: none }

/* "Held" needs nearly all of the narrowest day. */
.timeline:not(.names-only) .one-day > .mark.rival { justify-content: center; padding-inline: 0; font-size: 0.6875rem }

/* A manager has to tell whose each bar is, so titles wrap and are never cut off. */
.names-only .bar > .mark { padding: 0.125rem 0.25rem }
.names-only .bar > .mark > span { max-width: 100%; max-height: none; line-height: 1.2; white-space: normal; overflow-wrap: break-word }
.names-only .short > .mark { flex-direction: column; justify-content: center; gap: 0.0625rem; text-align: center }

/* A day widens on every stage to fit the longest word in its bars. */
@supports (grid-template-columns: subgrid) {
  .names-only .sheet {
    display: grid;
    grid-template-columns: var(--name-width) repeat(28, minmax(min-content, 1fr));
    width: min-content;
    min-width: max(100%, var(--sheet-width));
  }

  .names-only .band { grid-column: 1 / -1; grid-template-columns: subgrid }
  .names-only .dates, .names-only .lanes { grid-column: 2 / -1; grid-template-columns: subgrid }
  .names-only .bar, .names-only .bar > .mark { min-width: min-content }
}

.legend { display: flex; flex-wrap: wrap; gap: 0.5rem 1.25rem; margin: 0; padding: 0; font-size: 0.8125rem; color: var(--muted-foreground) }
.legend li { display: flex; align-items: center; gap: 0.375rem; margin: 0 }
.legend .end { margin-inline-start: auto }
.legend .mark { display: grid; place-items: center; width: 1.75rem; height: 1.25rem }

/* A finger can't bring up the tooltip, so the features wrap. */
@media (width < 45rem), (hover: none) {
  .stage-name .features { white-space: normal; overflow-wrap: anywhere }
  .stage-name > :has(.features) { padding-block: 0.375rem }
}

@media (width < 45rem) {
  .legend .wide-only { display: none }
  .sheet { --name-width: 7.25rem; --sheet-width: 64rem }
  .stage-name { padding-inline-start: 0.5rem }
}
