@import "stet/look";

/* Lamplight on a winter night. */
@palette { color: #f5b942; gray: cool }

:root {
  --radius: 0.75rem;
  --font-heading: "Iowan Old Style", "Palatino Linotype", Palatino, Georgia, serif;
}

.field { display: grid; gap: 0.3rem }
.columns.top { align-items: start }

/* Signing in */

.sign-in { width: 100%; max-width: 24rem; margin-inline: auto }
.signed-out { visibility: hidden }
.sign-in-again { width: 26rem; border: 0; background: none; box-shadow: none }
.sign-in-again[open] { display: grid; gap: 1rem }
.sign-in-again > .row { order: -1 }
.sign-in-again::backdrop { background: var(--background) }
fieldset[name=code] { display: contents }
