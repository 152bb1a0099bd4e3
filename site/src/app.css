/* The page is as wide as it can be with the whole cutaway still in the window. */
.game {
  --desk-width: 21rem;
  max-width: max(60rem, (100dvh - 9.5rem) * 1220 / 760 + var(--desk-width) + 3rem);
  margin: auto;
  outline: none;
  padding: 0 1rem 0.75rem;
}

main { display: grid; grid-template-columns: minmax(0, 1fr); gap: 1rem }

@media (max-width: 40rem) {
  .stage { margin-inline: -0.75rem }
}

@media (min-width: 56rem) {
  main { grid-template-columns: minmax(0, 1fr) var(--desk-width) }
}
