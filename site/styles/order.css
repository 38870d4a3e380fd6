/* The order, and its cutting layout. */
.order {
  display: grid;
  grid-template-columns: repeat(2, minmax(0, 1fr));
  gap: 0.75rem;

  .panel { padding: 1rem 1.2rem }
  tr { --row-background: var(--card) }
  .summary, .cutting { grid-column: 1 / -1 }
  .summary header { flex-wrap: wrap; gap: 0.5rem }
}

.fabric-fields {
  display: flex;
  flex-wrap: wrap;
  align-items: end;
  gap: 0.6rem 1rem;

  label:has(.input) { width: 8rem }
  label:has([type=checkbox]) { gap: 0.5rem; padding-bottom: 0.4rem }
}

.roll {
  overflow-x: auto;

  svg { display: block; width: 100% }
  rect, line { vector-effect: non-scaling-stroke }
  line { stroke: var(--muted-foreground) }
  text { fill: var(--ink) }
  .metre { fill: var(--muted-foreground) }
  .bolt { fill: var(--muted); stroke: var(--border) }
  .swatch { fill: var(--cloth); stroke: color-mix(in oklab, var(--cloth), black 45%) }
}
