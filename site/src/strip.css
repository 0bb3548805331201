.strip-frame { display: flex; gap: 0.5rem; font-size: 0.72rem; color: var(--muted-foreground) }
.scroller { flex: 1; min-width: 0; overflow-x: auto }
.plot { padding: 0.5rem 0.75rem 0 0.25rem; box-sizing: content-box }

.heights {
  display: flex;
  flex-direction: column;
  justify-content: space-between;
  align-items: end;
  height: calc(var(--strip-height, 5.5rem) + 1rem);
}

.strip {
  position: relative;
  display: block;
  height: var(--strip-height, 5.5rem);
  border-bottom: 1px solid var(--input);
}

.cell {
  position: absolute;
  inset-block: 0;
  height: auto;
  min-width: 0;
  min-height: 0;
  padding: 0;
  border: 0;
  border-right: 1px solid transparent;
  border-radius: 0;
  cursor: pointer;
}

.cell:hover, .cell:focus-visible, .cell[aria-current] {
  z-index: 1;
  outline: 2px solid var(--foreground);
  outline-offset: 0;
}

.bar { position: absolute; inset: auto 0 0; background: var(--smooth) }

/* Rough is striped as well as red, for those who can't tell the colors apart. */
.cell, .swatch, .bar { print-color-adjust: exact }
.cell.smooth { background: var(--smooth-soft) padding-box }
.swatch.smooth { background: var(--smooth) }
.untested { background: var(--untested) padding-box }
.rough {
  background: repeating-linear-gradient(135deg, var(--rough) 0 4px, var(--rough-soft) 4px 6px) padding-box;
}

.contested::after {
  content: "";
  position: absolute;
  top: 50%;
  left: 50%;
  width: 0.6rem;
  height: 0.6rem;
  translate: -50% -50%;
  border: 2px solid white;
  border-radius: 50%;
  background: var(--smooth);
}

.axis { position: relative; height: 1.4rem }
.axis span { position: absolute; top: 0.2rem; translate: -50%; font-variant-numeric: tabular-nums }

.swatch { position: relative; flex: none; width: 0.8rem; height: 1.1rem; border-radius: 2px }
