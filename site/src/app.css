/* The page is as wide as it can be with the whole cutaway still in the window. */
.game {
  --desk-width: 21rem;
  max-width: max(60rem, (100dvh - 7.75rem) * 1220 / 760 + var(--desk-width) + 3rem);
  margin: auto;
  padding: 0 1rem 0.75rem;
}

header { display: flex; flex-wrap: wrap; align-items: center; gap: 0.4rem 2.5rem; padding: 0.7rem 0 }
h1 { margin: 0; font-size: 1.8rem; font-style: italic }
.figures { display: flex; gap: 2rem; margin: 0 }
dt { color: var(--muted-foreground); font-size: 0.75rem }
dd { margin: 0; font: 700 1.25rem/1.2 var(--font-heading) }
dd small { font-weight: 400 }
nav { --gap: 0.2rem; margin-left: auto }

main { display: grid; grid-template-columns: minmax(0, 1fr); gap: 1rem }

.desk {
  display: flex;
  flex-direction: column;
  border: 1px solid var(--border);
  border-radius: var(--radius);
  background: var(--card);
}

.papers { flex: 1 }
.papers :global(section) { display: grid; gap: 0.55rem; padding: 0.85rem 1rem }
.papers :global(:is(h2, h3, p)) { margin: 0 }
.papers :global(section + section) { border-top: 1px solid var(--border) }

footer {
  position: sticky;
  bottom: 0;
  display: flex;
  gap: 0.5rem;
  padding: 0.7rem 1rem;
  border-top: 1px solid var(--border);
  border-radius: 0 0 var(--radius) var(--radius);
  background: var(--card);
}

footer button { min-height: 2.6rem }
footer .primary { flex: 1; font-size: 1rem }

@media (min-width: 56rem) {
  main { grid-template-columns: minmax(0, 1fr) var(--desk-width) }

  /* The cutaway sets the height, and the desk scrolls within it. */
  .desk { contain: size; min-height: min(40rem, 100dvh - 5.5rem) }
  .papers { overflow-y: auto }
}
