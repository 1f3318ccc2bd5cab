.scene {
  --snow: #c9d5f0;
  margin-inline: 0;
  overflow: hidden;
  border: 1px solid var(--border);
  border-radius: calc(var(--radius) * 1.5);
  background:
    linear-gradient(#0a1030 2.8rem, #0a103000 3.4rem),
    radial-gradient(1.5px 1.5px at 30px 66px, #fffc, #fff0) 0 0 / 173px 131px,
    radial-gradient(1px 1px at 90px 70px, #fffa, #fff0) 0 0 / 127px 97px,
    radial-gradient(2px 2px at 200px 90px, #fff8, #fff0) 0 0 / 311px 157px,
    linear-gradient(#0a1030 3rem, #1b2a5c 70%);
  print-color-adjust: exact;
}

figcaption {
  display: flex;
  flex-wrap: wrap;
  align-items: baseline;
  justify-content: space-between;
  gap: 0.25rem 1rem;
  margin: 0;
  padding: 1.1rem 1.4rem 0;
  color: #dbe3fa;
  font-size: 1rem;
}
figcaption :global(:is(h2, p)) { margin: 0 }

/* The houses of each row share its width, so that the ground has no gaps. */
.lots { display: flex; flex-wrap: wrap }
.lot { display: grid; flex: 1 1 12%; grid-template: auto 1fr / minmax(0, 1fr); min-width: 6.6rem }
.crowded .lot { flex-basis: 16% }

.house, .sign { width: min(100% - 0.5rem, 10rem); margin-inline: auto; container-type: inline-size }
.house { position: relative; margin-top: 1.25rem }
.house > svg { display: block; width: 100%; height: auto }

.on-house { --bulb: 10cqw; --halo: 0.2; position: absolute; top: 51.5%; left: 11.7%; width: 76.6% }

/* A reveal runs down the street, and a solved one twinkles. */
.last-look .on-house { --delay: calc(var(--place) * 0.18s) }

@media (prefers-reduced-motion: no-preference) {
  .solved .on-house { animation: twinkle 1.4s var(--delay) 8 alternate ease-in-out }
}

@keyframes twinkle { to { filter: brightness(1.5) } }

.paint-0 { --wall: #57303f }
.paint-1 { --wall: #274a55 }
.paint-2 { --wall: #54452f }
.paint-3 { --wall: #34406e }
.paint-4 { --wall: #314d3d }
.wall, .chimney { fill: var(--wall) }
.roof { fill: #303a63 }
.snow { fill: var(--snow) }
.door { fill: #161a2c }
.window { fill: #b98f4e; opacity: 0.6 }
.bars { stroke: var(--wall); stroke-width: 1.5 }
.wreath { fill: none; stroke: #3f7f58; stroke-width: 2.2 }
.wire { fill: none; stroke: #0a0e1c; stroke-width: 1.6 }

.yard {
  display: grid;
  align-content: start;
  gap: 0.5rem;
  min-height: 1.5rem;
  padding-block: 0.7rem 0.9rem;
  border-top: 5px solid var(--snow);
  background: #111833;
}

.sign { display: grid; justify-items: center; gap: 0.2rem; padding-block: 0.5rem 0.25rem; border-radius: 0.6rem; background: #080d1f }
.wanted { --bulb: 8cqw; width: 74.6% }
.sign small { display: flex; align-items: center; gap: 0.2rem; color: #9aa6cc; font-size: 0.72rem }
.sign.met { box-shadow: inset 0 0 0 1px #55e68c80 }
.sign.met small { color: #7df0a8 }

.plate { margin: 0; padding-inline: 0.4rem; font-size: 0.85rem; line-height: 1.25; text-align: center; overflow-wrap: anywhere }
.plate b { margin-inline-end: 0.35rem; color: #9aa6cc }
.mine .plate, .mine .plate b { color: var(--primary-text); font-weight: 650 }

@media (max-width: 900px) {
  .lot, .crowded .lot { flex-basis: 24% }
}

@media (max-width: 520px) {
  .lot, .crowded .lot { flex-basis: 33%; min-width: 0 }
  .house { width: min(100% - 0.5rem, 7rem); margin-top: 0.75rem }
  .sign { width: min(100% - 0.5rem, 7rem) }
}
