/* The frame of the page, and the colors that every drawing shares. */
:root {
  --radius: 10px;
  --font-size: 15px;
  --font-heading: "Iowan Old Style", "Palatino Linotype", Palatino, Georgia, serif;
  --paper: light-dark(#f6f2ea, #171614);
  --ink: #2b2420;
  --good: light-dark(#1d7447, #86dfac);
  --bad: light-dark(#b3261e, #ffab9e);
}

html { background: var(--paper) }

.cloth-0 { --cloth: #e8a07e }
.cloth-1 { --cloth: #86bfb4 }
.cloth-2 { --cloth: #ecc970 }
.cloth-3 { --cloth: #a2b6e2 }
.cloth-4 { --cloth: #d9a6c6 }
.cloth-5 { --cloth: #b5c882 }
.cloth-6 { --cloth: #8ecbe0 }
.cloth-7 { --cloth: #d7bb9a }
.cloth-8 { --cloth: #bdaae0 }

.app {
  max-width: 120rem;
  margin-inline: auto;
  padding: 0 1rem 2rem;
}

.masthead {
  display: flex;
  flex-wrap: wrap;
  align-items: center;
  gap: 0.5rem 2rem;
  padding-block: 0.75rem;

  h1 {
    display: flex;
    align-items: center;
    gap: 0.6rem;
    margin: 0;
    font-size: 1.5rem;
  }

  img { width: 1.9rem }
  [role=tablist] { counter-reset: stage }
  [role=tab]::before { content: counter(stage) / ""; counter-increment: stage; color: var(--primary-text) }
  .actions { display: flex; gap: 0.15rem; margin-inline-start: auto }
}

.workspace {
  display: grid;
  grid-template-columns: minmax(0, 1fr) minmax(0, 1fr) 18.5rem;
  gap: 0.75rem;
}

.toolbar {
  display: flex;
  flex-wrap: wrap;
  grid-column: 1 / -1;
  align-items: center;
  gap: 0.4rem 1rem;

  p { margin: 0; color: var(--muted-foreground) }
}
