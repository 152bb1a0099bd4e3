.desk {
  outline: none;
  display: flex;
  flex-direction: column;
  border: 1px solid var(--border);
  border-radius: var(--radius);
  background: var(--card);
}

.papers { flex: 1 }
.papers :global(section) { display: grid; gap: 0.55rem; padding: 0.85rem 1rem }
.papers :global(:is(h2, h3, p)) { margin: 0 }
.papers :global(section + section) { border-top: 1px solid var(--border) }

footer {
  position: sticky;
  bottom: 0;
  display: flex;
  gap: 0.5rem;
  padding: 0.7rem 1rem;
  border-top: 1px solid var(--border);
  border-radius: 0 0 var(--radius) var(--radius);
  background: var(--card);
}

footer button { min-height: 2.6rem }
footer .primary { flex: 1; font-size: 1rem }

@media (min-width: 56rem) {
  /* The cutaway sets the height, and the desk scrolls within it. */
  .desk { contain: size; flex: 1 }
  .papers { overflow-y: auto }
}
