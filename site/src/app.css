/* The page is as wide as it can be with the whole cutaway still in the window. */
.game {
  --desk-width: 21rem;
  max-width: max(60rem, (100dvh - 9.5rem) * 1220 / 760 + var(--desk-width) + 3rem);
  margin: auto;
  outline: none;
  padding: 0 1rem 0.75rem;
}

main { display: flex; flex-direction: column; gap: 1rem }
/* With no room beside the cutaway, a notice about the save goes above it and the desk below. */
.side { display: contents }

@media (max-width: 40rem) {
  .stage { margin-inline: -0.75rem }
}

@media (min-width: 56rem) {
  main { display: grid; grid-template-columns: minmax(0, 1fr) var(--desk-width) }
  .side { display: flex; flex-direction: column; gap: 0.5rem; min-height: min(40rem, 100dvh - 5.5rem) }
}
