.gauge, ul { display: flex; flex-wrap: wrap; align-items: center; gap: 0.2rem 0.75rem }
.gauge { padding: 0.6rem 0.2rem 0; font-size: 0.85rem; font-variant-numeric: tabular-nums }
.bar { display: flex; flex: 1 0 5rem; height: 0.6rem; overflow: hidden; border-radius: 1rem; background: var(--border) }
span { background: var(--fate); transition: flex-grow 0.5s }
ul, li { margin: 0; padding: 0; list-style: none }
li::before { content: ""; display: inline-block; width: 0.7em; height: 0.7em; margin-right: 0.4em; border-radius: 50%; background: var(--fate) }

.is-caught { --fate: #2f9be0 }
.is-soaked { --fate: #b5533c }
.is-dried { --fate: #dcae45 }
.is-drained { --fate: #6b7884 }
