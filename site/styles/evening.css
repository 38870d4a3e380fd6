/* The evening's picture and its list of steps. */
.evening {
  display: grid;
  grid-template-columns: minmax(0, 1fr) 27rem;
  align-items: start;
  gap: 0.75rem;
}

.theatre {
  position: sticky;
  top: 0.5rem;
  overflow: hidden;
  border: 1px solid var(--border);
  border-radius: 16px;
  background: var(--card);
}

.sky {
  position: relative;
  padding: 1.5rem 2.5rem 2.5rem;
  background: linear-gradient(#fbd9a0, #fff6e2);

  .scene { position: relative; display: block; width: 100%; height: clamp(16rem, 100dvh - 14.5rem, 50rem) }
  .deck { --cloth: #e6d6ba }
  .lining { --cloth: #fffaf0; opacity: 0.45 }
  .stitching { fill: none; stroke: #fff; stroke-dasharray: 5 4; opacity: 0.7 }
  .timber { --cloth: #c39a63 }
  .unit { --cloth: #e4e0d6 }
  .walls { --cloth: #cfc6b6 }
  .sign { fill: #3c3125; font-weight: 600 }
}

.sky.is-dark .sign { fill: #fff }

.sunset, .dusk { position: absolute; inset: 0 }
.sunset { background: linear-gradient(#5b4a94, #b8608a 60%, #d8735f) }

.dusk {
  background:
    radial-gradient(circle at 92% 11%, #fdf3c8 1.3rem, #fdf3c833 1.4rem, transparent 4rem),
    radial-gradient(circle at 20% 30%, #fffb 1px, transparent 2px) 0 0 / 11rem 7rem,
    radial-gradient(circle at 70% 75%, #fff7 1px, transparent 2px) 0 0 / 7rem 9.5rem,
    linear-gradient(#10162e, #2b2f5c);
}

.controls {
  display: flex;
  flex-wrap: wrap;
  align-items: center;
  gap: 0.6rem 1.5rem;
  padding: 0.7rem 1rem;

  button { min-width: 9.5rem }
  label { display: flex; align-items: center; gap: 0.5rem; white-space: nowrap }
  .timeline { flex: 1 1 12rem; input { flex: 1 } }
}

.steps {
  ol { display: grid; gap: 0.15rem; margin: 0; padding: 0; list-style: none }
  li { margin: 0; border-radius: 10px; counter-increment: step }
  li:hover { background: var(--muted) }
  li[aria-current=step] { background: color-mix(in oklab, var(--primary) 16%, transparent) }

  li button {
    display: grid;
    grid-template-columns: 1.5rem minmax(0, 1fr) auto;
    align-items: baseline;
    gap: 0.4rem;
    width: 100%;
    padding: 0.55rem 0.6rem;
    text-align: start;
    white-space: normal;
  }

  li button::before { content: counter(step); color: var(--primary-text); font: 600 1.2rem var(--font-heading) }
  strong { font-weight: 600 }
  small { display: block; color: var(--muted-foreground) }
}

.caution { display: block; button { margin-inline-start: 0.4rem } }
