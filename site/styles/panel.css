/* The panel beside the views, and the fields in it. */
.panel {
  display: flex;
  flex-direction: column;
  gap: 0.7rem;
  padding: 0.75rem 0.9rem 1rem;
  border: 1px solid var(--border);
  border-radius: 16px;
  background: var(--card);
  outline: none;

  > header { display: flex; align-items: center; justify-content: space-between }

  h2, h3 {
    display: flex;
    align-items: center;
    gap: 0.45rem;
    margin: 0;
  }

  h2 { font: 600 1.3rem var(--font-heading) }
  h3, summary { font: 600 0.95rem var(--font-sans) }
  h3 select { flex: 1; min-width: 0; margin-inline-start: 0.4rem; font-weight: 400 }
  p { margin: 0; font-size: 0.93rem; color: var(--muted-foreground) }
  .input { gap: 0.15rem; padding-inline: 0 0.55rem; font-weight: 400 }
  #shut-out:empty { display: none }
  details { border-bottom: none; padding-top: 0 }
  label { gap: 0.15rem; font-size: 0.85rem }
}

.group {
  display: grid;
  grid-template-columns: minmax(0, 1fr);
  gap: 0.45rem;
  padding-top: 0.7rem;
  border-top: 1px solid var(--border);
}

.fields {
  display: grid;
  grid-template-columns: repeat(2, minmax(0, 1fr));
  gap: 0.45rem;

  input { min-width: 0 }
}

.fields.three { grid-template-columns: repeat(3, minmax(0, 1fr)) }
.fields.wide-first { grid-template-columns: minmax(0, 1fr) auto }

.letter {
  display: inline-grid;
  flex: none;
  place-items: center;
  width: 1.6em;
  height: 1.6em;
  border-radius: 0.4em;
  background: var(--cloth);
  color: var(--ink);
  font: 700 0.9em var(--font-sans);
  print-color-adjust: exact;
}

.picks {
  display: flex;
  flex-wrap: wrap;
  gap: 0.35rem;

  button {
    max-width: 100%;
    padding: 0.2rem 0.6rem;
    font-size: 0.87rem;
    text-align: start;
    white-space: normal;
    overflow-wrap: anywhere;
  }
}

.cushion-list {
  display: grid;
  gap: 0.1rem;

  button {
    display: flex;
    align-items: center;
    gap: 0.5rem;
    padding: 0.15rem 0.2rem;
    border-radius: 7px;
    font-size: 0.93rem;
  }

  button:hover { background: var(--muted) }
  span:not(.letter) { overflow: hidden; text-overflow: ellipsis; white-space: nowrap }
  small { flex: none; margin-inline-start: auto; color: var(--muted-foreground) }
}
