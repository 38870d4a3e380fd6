/* The hint gets a line of its own, or the views would jump as its length made the commands wrap. */
@media screen and (max-width: 1350px) {
  .toolbar:has(.commands) p { order: 1; flex-basis: 100% }
}

/* Tablets and phones. */
@media screen and (max-width: 1100px) {
  .workspace { grid-template-columns: repeat(2, minmax(0, 1fr)) }
  .workspace .panel { grid-column: 1 / -1 }
  .evening, .order { grid-template-columns: minmax(0, 1fr) }
  .theatre { position: static }
  .sky .scene { height: min(62vw, 55dvh) }

  /* What's selected would be far below the views, so it comes up over the foot of the window. */
  .app:has(.has-selection) { padding-bottom: 40dvh }

  .panel.has-selection {
    position: fixed;
    inset: auto 0 0;
    z-index: 1;
    max-height: 38dvh;
    overflow-y: auto;
    border-radius: 16px 16px 0 0;
    box-shadow: 0 -4px 24px #0004;

    > * { flex: none }
    > button:last-child { position: sticky; bottom: -0.5rem; box-shadow: 0 0 0 0.5rem var(--card) }
  }

  /* A locker isn't in the drawings, so its panel may cover more of them. */
  .panel.has-selection:has(#shut-out) { max-height: 70dvh }

  .panel.has-selection.is-dragging { visibility: hidden }
}

@media screen and (max-width: 720px) {
  .app { padding-inline: 0.5rem }
  .workspace { grid-template-columns: minmax(0, 1fr) }
  .view { padding-inline: 0.6rem }
  .view.is-held { max-height: var(--held-height); overflow: clip }
  .sky { padding: 1rem 1rem 1.5rem }

  .masthead {
    gap: 0.25rem 0.5rem;

    h1 { font-size: 1.2rem }
    [role=tablist] { order: 1; flex-basis: 100%; justify-content: space-between }
    .actions > button { gap: 0; padding-inline: 0.5rem; font-size: 0 }
    .actions svg { width: 1.2rem; height: 1.2rem }
  }

  .toolbar {
    .segmented { display: flex; width: 100% }
    .segmented button { flex: 1; flex-direction: column; gap: 0.1rem; height: auto; padding: 0.3rem; font-size: 0.85rem }

    /* The hint changes with the tool, and the views mustn't jump when it does. */
    p { flex-basis: 100%; min-height: 2lh }
  }

  .commands { width: 100% }
  .commands button { flex: 1; height: auto; min-height: 2.6rem; padding-inline: 0.4rem; font-size: 0.85rem; white-space: normal }
  dialog.offers { padding-inline: 0.75rem }
  .offer { grid-template-columns: minmax(0, 1fr) }
}
