blockquote { margin: 0; padding: 0; color: inherit; font: italic 1.1rem/1.3 var(--font-heading) }
cite { display: block; color: var(--muted-foreground); font: 0.8rem/1.8 var(--font-sans) }
.receipts { margin: 0; padding: 0; list-style: none }
li { display: flex; gap: 0.3em; margin: 0; padding: 0.1rem 0 }
li > :first-child { flex: 1 }
/* A wet guest's figures have a line of their own, since a phone has no room beside the name. */
.refunded { flex-wrap: wrap; row-gap: 0; padding-bottom: 0.4rem }
.refunded > :first-child { flex-basis: 100% }
.pints { flex: 1; padding-inline-start: 1em }
