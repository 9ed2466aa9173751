@import "stet/look";

/* The colors are a stage's: tungsten light on black drapes. */
@palette { color: #d9820b; gray: warm; buttons: ink }

:root { --radius: 8px }

h1 { letter-spacing: -0.02em }

/* The calendar needs more room than the look gives a page of text. */
.shell > main.flow { max-width: 88rem }
.shell > header { background: var(--background); color: var(--foreground) }
.brand svg { color: var(--primary-text) }
.account { display: flex; align-items: center; gap: 0.5rem; color: inherit; text-decoration: none }
.columns { align-items: start }
.short-form { max-width: 28rem }

.signed-out { visibility: hidden }
