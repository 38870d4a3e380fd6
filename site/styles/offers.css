/* The two commands, and the dialog with what they find. */
.commands { display: flex; gap: 0.4rem; margin-inline-start: auto }

/* It hangs from the top, so that its fields stay put as the offers come and go. */
dialog.offers {
  width: min(60rem, 100vw - 1rem);
  max-width: none;
  max-height: calc(100dvh - 2rem);
  margin-block-start: 1rem;
  overflow-y: auto;

  > header { display: flex; flex-wrap: wrap; align-items: center; justify-content: space-between; gap: 0.5rem }
  h2 { margin: 0; font: 600 1.4rem var(--font-heading) }
  .brief { display: flex; align-items: end; gap: 1rem }
  .brief label { flex: none; width: 8rem }
  .brief .input { padding-inline: 0 0.55rem }
  .brief input { min-width: 0 }
  .brief p { margin: 0 0 0.4rem }
  .outcome { display: flex; align-items: center; gap: 0.5rem; font-weight: 600 }
}

.offer {
  display: grid;
  grid-template-columns: repeat(2, minmax(0, 1fr));
  gap: 0.6rem;
  padding-top: 1rem;
  border-top: 1px solid var(--border);

  > header, ul { display: flex; flex-wrap: wrap; align-items: center; gap: 0.3rem 1.1rem }
  > header, .sizes { grid-column: 1 / -1 }
  > header button { margin-inline-start: auto }
  h3 { margin: 0; font: 600 1.2rem var(--font-heading) }
  h4 { display: flex; align-items: center; gap: 0.4rem; margin: 0 }
  h4 svg { color: var(--glow) }
  ul { margin: 0; padding: 0; list-style: none }
  li { display: flex; align-items: center; gap: 0.4rem; margin: 0 }
  small { color: var(--muted-foreground) }
  .sizes { font-size: 0.93rem }

  /* These are only pictures, so a finger on one scrolls. */
  .plan { touch-action: auto; pointer-events: none }
}
