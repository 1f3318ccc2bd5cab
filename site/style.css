@import "stet/look";

/* Lamplight on a winter night. */
@palette { color: #f5b942; gray: cool }

:root {
  --radius: 0.75rem;
  --font-heading: "Iowan Old Style", "Palatino Linotype", Palatino, Georgia, serif;
}

.dark {
  --background: #0b1022;
  --card: #131a33;
  --popover: #19213f;
  --muted: #1d2647;
  --muted-foreground: #a3adcc;
  --secondary: #252f56;
  --accent: #252f56;
  --border: #283255;
}

.field { display: grid; gap: 0.3rem }
.columns.top { align-items: start }
header a.row { color: inherit; text-decoration: none }

/* Streets and households */
.street-card { display: grid; gap: 0.4rem; color: inherit; text-decoration: none }
.street-card:hover { border-color: var(--primary) }
.invitation { width: 100%; max-width: 30rem; margin-inline: auto }
.rename, .invitation-link { align-items: end; row-gap: 0.3rem }
.rename > .field, .invitation-link > label { flex: 1 1 10rem }
.invitation-link > small { flex-basis: 100% }

/* Playing */
.letter { width: 0.75rem; color: var(--muted-foreground) }
.forecast .strip { --bulb: 0.85rem }
.everyone .status { width: 5rem }
.everyone li > div { flex-basis: 5rem }
.own-switches [aria-pressed=true] { border-color: var(--success); color: var(--success) }

/* Signing in */

.sign-in { width: 100%; max-width: 24rem; margin-inline: auto }
.signed-out { visibility: hidden }
.sign-in-again { width: 26rem; border: 0; background: none; box-shadow: none }
.sign-in-again[open] { display: grid; gap: 1rem }
.sign-in-again > .row { order: -1 }
.sign-in-again::backdrop { background: var(--background) }
fieldset[name=code] { display: contents }
