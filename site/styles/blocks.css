/* Whatever is drawn in three dimensions, and the lockers that show it. */
.scene {
  overflow: visible;

  polygon { vector-effect: non-scaling-stroke; stroke-linejoin: round }
  .shade { fill: #20140a }
  .face { fill: var(--cloth); stroke: color-mix(in oklab, var(--cloth), black 40%) }
  text { fill: var(--ink); font-weight: 700 }
}

.locker {
  display: grid;
  grid-template-columns: 4.8rem minmax(0, 1fr);
  align-items: center;
  gap: 0.8rem;
  min-height: 4.6rem;
  padding: 0.4rem 0.7rem;
  border: 1px dashed var(--outline);
  border-radius: 12px;
  background: var(--well);
  font-size: 0.87rem;
  user-select: none;

  .scene { width: 100%; height: 3.6rem }
  p { margin: 0 0 0.2rem }
  span { color: var(--faint) }
  .walls { --cloth: light-dark(#eadfcb, #56618a) }
}

.locker.overfull { border: 1px solid var(--bad); .walls { --cloth: #d9776d } }
.stowed { display: flex; flex-wrap: wrap; gap: 0.3rem }

.stowed-cushion {
  display: block;
  width: auto;
  padding: 0.2rem 0.55rem;
  border-radius: 7px;
  background: var(--cloth);
  color: var(--ink);
  cursor: grab;
  touch-action: none;
}

.stowed-cushion.selected { outline: 2.5px solid light-dark(#12403b, #fff) }
