.bulbs { display: inline-flex; gap: calc(var(--bulb, 0.6rem) * 0.28); justify-content: space-between }

.bulb {
  display: grid;
  place-items: center;
  flex: none;
  width: var(--bulb, 0.6rem);
  height: calc(var(--bulb, 0.6rem) * 1.35);
  border: 1px solid color-mix(in srgb, var(--glow) 22%, #5c6788);
  border-radius: 45% 45% 50% 50% / 35% 35% 65% 65%;
  background: #0d1428;
  transition: background-color 0.5s, box-shadow 0.5s;
  transition-delay: var(--delay, 0s);
  print-color-adjust: exact;
}

.bulb:nth-child(1) { --glow: #ff6159 }
.bulb:nth-child(2) { --glow: #ffcf4a }
.bulb:nth-child(3) { --glow: #55e68c }
.bulb:nth-child(4) { --glow: #5fb8ff }
.bulb:nth-child(5) { --glow: #ff8de0 }

.bulb.lit {
  border-color: var(--glow);
  background: radial-gradient(circle at 50% 42%, #fff 0, #fff0 55%) var(--glow);
  box-shadow: 0 0 calc(var(--bulb, 0.6rem) * 0.9) calc(var(--bulb, 0.6rem) * var(--halo, 0)) var(--glow);
}

.bulb.unknown { border-color: #4d587e; background: #2a3352 }

.bulb.unknown::after {
  content: "?";
  color: #c3cbe6;
  font: 700 calc(var(--bulb, 0.6rem) * 0.95) / 0 var(--font-sans);
}

.strip { display: inline-flex; flex-wrap: wrap; gap: 0.45rem 1.1rem; vertical-align: middle }
.strip-house { display: inline-flex; align-items: center; gap: 0.25rem }
.strip-house b { width: 0.6rem; color: var(--muted-foreground); font-size: 0.7rem; text-align: center }

.chips { display: inline-flex; flex-wrap: wrap; gap: 0.25rem }

.switch-chip {
  padding: 0.05rem 0.4rem;
  border-radius: 0.35rem;
  background: color-mix(in srgb, var(--primary) 18%, transparent);
  color: var(--primary-text);
  font-size: 0.8rem;
  font-weight: 650;
}

@media (prefers-reduced-motion: reduce) {
  .bulb { transition: none }
}

/* Forced colors would remove a bulb's fill. A light theme's own colors would make the dark bulbs
   the bright ones, so each string keeps a black backing in any theme. */
@media (forced-colors: active) {
  .bulbs { forced-color-adjust: none; border-radius: 0.25rem; background: #000; box-shadow: 0 0 0 2px #000 }
  .bulb { border-color: #fff; background: #000 }
  .bulb.lit { box-shadow: none }
  .bulb.unknown { border-color: #000; background: #000 }
  .bulb.unknown::after { color: #fff; font-size: calc(var(--bulb, 0.6rem) * 1.4) }
}
