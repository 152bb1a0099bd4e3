.job-list { outline: none }
.for-slater { --trade: var(--slater) }
.for-carpenter { --trade: var(--carpenter) }

ol { margin: 0.3rem 0 0; padding: 0; list-style: none }
li { display: grid; grid-template-columns: auto 1fr auto; align-items: center; gap: 0 0.5rem; margin: 0; padding: 0.2rem 0 }
button { border: 1px solid var(--input) }
.held { grid-column: 2 / -1; font-size: 0.85rem }

/* This matches the job's mark in the cutaway. */
.place { width: 1.5rem; border: 1px solid #24170e; border-radius: 50%; background: var(--trade); color: #24170e; line-height: calc(1.5rem - 2px); text-align: center }
.for-carpenter .place { border-radius: 0.2rem }
