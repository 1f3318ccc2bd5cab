@import "stet/look";

/* Lamplight on a winter night. */
@palette { color: #f5b942; gray: cool }

:root {
  --radius: 0.75rem;
  --font-heading: "Iowan Old Style", "Palatino Linotype", Palatino, Georgia, serif;
}

/* It's always evening here, so index.html makes the page dark. */
.dark {
  --background: #0b1022;
  --card: #131a33;
  --popover: #19213f;
  --muted: #1d2647;
  --muted-foreground: #a3adcc;
  --secondary: #252f56;
  --accent: #252f56;
  --border: #283255;
}

.field { display: grid; gap: 0.3rem }
.columns.top { align-items: start }
header a.row { color: inherit; text-decoration: none }

/* The look pushes a header's last item to the end, and a visitor's has only the logo. */
.shell > header > .brand { margin-inline-start: 0 }

/* Streets and households */
.street-card { display: grid; gap: 0.75rem; color: inherit; text-decoration: none }
.street-card > * { margin: 0 }
.street-card h2 { font: 700 1.4rem var(--font-heading) }
.street-card .strip { --bulb: 0.8rem }
.street-card:hover { border-color: var(--primary) }
.invitation { width: 100%; max-width: 30rem; margin-inline: auto }
.inline-form, .invitation-link { align-items: end; row-gap: 0.3rem }
.inline-form > button { align-self: end; margin-top: 0.3rem }
.inline-form > .field, .invitation-link > label { flex: 1 1 10rem }
.inline-form > small, .invitation-link > small { flex-basis: 100% }

/* Playing */
.letter { width: 0.75rem; color: var(--muted-foreground) }
.forecast .strip { --bulb: 0.85rem }
.everyone .status { width: 5.5rem }
.everyone li > div { flex-basis: 5rem }
.own-switches [aria-pressed=true] { border-color: var(--success); color: var(--success) }
.off-plan { color: var(--primary-text) }
.plan { padding-top: 1rem; border-top: 1px solid var(--border) }
.plan-author { flex-basis: 100%; margin: 0; font-size: 0.875rem }
.switchboard { display: flex; flex-wrap: wrap; justify-content: space-around; gap: 1rem 2rem }
.fence form > div { flex: 1 }
.fence ul { max-height: 24rem; overflow-y: auto }
.fence li { flex-wrap: nowrap; align-items: start }
.said { overflow-wrap: anywhere }
.notice { display: flex; flex-wrap: wrap; align-items: center; justify-content: space-between; gap: 0.5rem 1rem }
.notice > p { flex: 1 1 14rem; max-width: none; margin: 0 }
.notice .missing { font-weight: 600 }
.notice > p, .knocking p, .allowance { min-width: 0; overflow-wrap: anywhere }
.ending h2 { font: 700 1.4rem var(--font-heading) }
.ending.solved { border-color: var(--primary); background: linear-gradient(100deg, #f5b94233, #f5b94200) var(--card) }

/* The look keeps these to one line, where a long name would hide what follows it. */
:is(.fence, .households) small, .next-look, .plan-author { white-space: normal; overflow-wrap: anywhere }

/* On a phone, the planner's forecast and verdict stay in view below the switches, where a longer
   verdict can't move one. They sit on the nav, which is all of the bars but the one on top. */
.outlook .strip { display: none }

@media screen and (width < 900px), screen and (height < 500px) {
  .outlook {
    position: sticky;
    bottom: calc(var(--look-bars) - 3.25rem);
    display: grid;
    gap: 0.5rem;
    padding-block: 0.6rem;
    border-top: 1px solid var(--border);
    background: var(--card);
    font-size: 0.875rem;
  }

  .outlook .strip { display: grid; grid-template-columns: repeat(auto-fill, minmax(4.6rem, 1fr)); gap: 0.25rem }
  .planner :is(input, button) { scroll-margin-bottom: min(16rem, 50dvh) }
}

/* The notebook */
.evenings .strip, .wires .strip { --bulb: 0.7rem }

@media (width >= 900px) {
  :is(.evenings, .wires) td { padding-block: 0.55rem }
  :is(.evenings, .wires) td:has(.strip) { width: 38rem }
  .target-line { --row-background: var(--card) }
}

/* A strip of bulbs gets a line of its own on a phone's card. */
@media (width < 900px) {
  :is(.evenings, .wires) td:has(.strip) { flex-basis: 100%; order: 9 }
  .target-line td::before { content: none }
  .stats { grid-template-columns: repeat(3, 1fr); gap: 0.75rem }
}

/* Learning to play */
.steps { margin-bottom: 1.5rem; padding: 0; list-style: decimal inside; color: var(--muted-foreground) }
.steps strong, .steps ::marker { color: var(--foreground); font-weight: 650 }

/* Signing in */
.welcome { --gap: 3rem; margin-top: 3vh }
.welcome > * { --gap: 1.25rem }
.pitch { flex-grow: 2 }
.pitch h1 { font-size: clamp(2rem, 5vw, 3rem) }
.pitch > p { font-size: 1.1rem }

.sign-in { width: 100%; max-width: 24rem; margin-inline: auto }
.signed-out { visibility: hidden }
.sign-in-again { width: 26rem; border: 0; background: none; box-shadow: none }
.sign-in-again[open] { display: grid; gap: 1rem }
.sign-in-again > .row { order: -1 }
.sign-in-again::backdrop { background: var(--background) }
fieldset[name=code] { display: contents }
