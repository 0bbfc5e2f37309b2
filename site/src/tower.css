.tower {
  display: grid;
  gap: var(--storey-gap);
  min-width: calc(var(--bays) * 3.1rem + var(--heading-width));
  max-width: calc(var(--bays) * 7rem + var(--heading-width));
  margin-inline: auto;
  user-select: none;
  --heading-width: 7rem;
  --storey-gap: 15px;
  --lean: 28deg;
}

.storey { display: grid; grid-template-columns: var(--heading-width) 1fr; align-items: center; }

/* The padding leaves room for the slab to lean. */
.heading { display: flex; flex-direction: column; align-items: start; gap: 2px; padding-right: 1.25rem; }
.level-name { font-size: 0.75rem; color: var(--muted-foreground); }

.rest {
  min-height: 24px;
  padding: 0 0.4rem;
  border: 1px solid #ffffff26;
  border-radius: 12px;
  color: #aab4d8;
  font-size: 0.6875rem;
}

.rest:enabled:hover { background: #ffffff1a; color: white; }

/* The scroller would clip a ring that's drawn outside these. */
.rest:focus-visible { outline: 2px solid white; outline-offset: -2px; }
.level-name:focus-visible { color: white; text-decoration: underline 2px; text-underline-offset: 2px; }

/* A slab leans to look as if it's seen from above. What stands on it leans back, to stay upright. */
.slab {
  display: grid;
  grid-template: 26px 13px 26px / repeat(var(--bays), minmax(0, 1fr));
  gap: 1px;
  padding: 1px;
  background: #4a5788;
  box-shadow: 3px 5px 0 #303a63, 8px 13px 12px #0008;
  transform: skewX(calc(-1 * var(--lean)));
}

.service .slab { grid-template-rows: 13px 13px 13px; background: #333d66; }

.cell {
  position: relative;
  display: flex;
  align-items: center;
  justify-content: center;
  background: color-mix(in oklab, #8a63d2 calc(max(0, var(--decibels) - 12) * 2.8%), #1b2344);
  transition: background-color 0.35s;
}

.cell.corridor { margin-right: -1px; }

.cell.loud {
  background: color-mix(in oklab, var(--sound) min(100%, (var(--decibels) - 9) * 2.8%), #6b3a5e);
}

/* Quieter cells light up later, so a wave seems to travel out from the source. It stops after a
   few, since the page may be open all night. */
.cell.loud::before {
  content: "";
  position: absolute;
  inset: 0;
  background: #fff3c9;
  opacity: 0;
  animation: wave 3s calc(var(--decibels) * -70ms) 5;
}

@keyframes wave { 12% { opacity: 0.4; } 35% { opacity: 0; } }

.room {
  position: absolute;
  inset: 0;
  display: grid;
  place-items: center;
  min-height: 0;
  border-radius: 0;
  cursor: crosshair;
}

.room:hover { background: #fff3; }
.room:focus { z-index: 1; outline: 2px solid white; outline-offset: 0; }

.tag {
  display: flex;
  align-items: center;
  gap: 2px;
  padding: 0 5px;
  border-radius: 9px;
  color: #aab4d8;
  font-size: 11px;
  font-variant-numeric: tabular-nums;
  line-height: 18px;
  transform: skewX(var(--lean));
}

.tag :global(svg) { width: 10px; height: 10px; }
.loud .tag { color: #1d1203; }
.room[data-mark] .tag { background: var(--mark); color: var(--on-mark); font-weight: 650; box-shadow: 0 0 0 1px var(--mark-edge); }
.flag { position: absolute; z-index: 1; top: -5px; right: 1px; transform: skewX(var(--lean)); }

.marker {
  z-index: 2;
  flex: none;
  display: grid;
  place-items: center;
  width: 21px;
  height: 21px;
  min-height: 0;
  border: 1px solid #93a0d0;
  border-radius: 50%;
  background: #2c3766;
  color: #e3e8ff;
  transform: skewX(var(--lean));
}

.room ~ .marker { margin-inline: -9px auto; }
.marker :global(svg) { width: 13px; height: 13px; }
.marker.suspect { border-color: #3b2300; background: #fff3c9; color: #3b2300; box-shadow: 0 0 14px 4px var(--sound); }
.marker.off { border: 1px dashed #7883ad; background: #141a33; color: #7883ad; box-shadow: none; }

/* A shaft hangs from each slab, and its lower end is hidden behind the next. */
.marker.shaft::after {
  content: "";
  position: absolute;
  top: 100%;
  width: 9px;
  height: 56px;
  border-inline: 1px dashed #c3ccf27a;
  pointer-events: none;
}

.placing :is(.cell, .room) { cursor: copy; }
.placing .cell:hover { box-shadow: inset 0 0 0 2px white; }
.placing .marker { pointer-events: none; }

@media (prefers-reduced-motion: reduce) {
  .cell.loud::before { animation: none; }
}

@media (max-width: 44rem) {
  .tower { min-width: calc(var(--bays) * 1.9rem); --lean: 0deg; --storey-gap: 10px; }
  .storey { grid-template-columns: 1fr; }
  .heading { flex-direction: row; align-items: center; gap: 0.5rem; }
  .rest { margin-block: 2px 5px; }
  .slab { grid-template-rows: 34px 16px 34px; }
  .marker.shaft::after { content: none; }
  .tag { flex-direction: column; gap: 0; padding: 2px; border-radius: 5px; font-size: 10px; line-height: 12px; }
}
