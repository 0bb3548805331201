.track > header { display: flex; flex-wrap: wrap; align-items: baseline; gap: 0 0.75rem; margin: 0.5rem 0 }
.track > header > * { margin: 0 }
.track > header > p { font-size: 0.85rem }

.frame {
  display: grid;
  grid-template: 7rem 1.4rem / 3rem minmax(0, 1fr);
  gap: 0 0.5rem;
  padding: 0.5rem 1.25rem 0 0;
  direction: ltr;
  font-size: 0.72rem;
  color: var(--muted-foreground);
}

.powers { display: flex; flex-direction: column; justify-content: space-between; align-items: end; margin-block: -0.5rem; white-space: nowrap }
.plot { position: relative; box-shadow: 0 1px var(--input), 0 -1px var(--border) }
.times { position: relative; grid-column: 2 }
.times span { position: absolute; top: 0.3rem; translate: -50%; font-variant-numeric: tabular-nums }

/* It's striped as rough levels are on the map. */
.band {
  position: absolute;
  inset-inline: 0;
  min-height: 2px;
  background: repeating-linear-gradient(135deg, var(--rough) 0 4px, var(--rough-soft) 4px 6px);
  opacity: 0.6;
  print-color-adjust: exact;
}

/* It's flipped so that power rises. */
.plot svg { position: absolute; inset: 0; width: 100%; height: 100%; overflow: visible; scale: 1 -1 }
.plot polyline { fill: none; stroke: var(--smooth); stroke-width: 2.5px; vector-effect: non-scaling-stroke }
