.order { display: grid; gap: 0.2rem }
button { justify-content: space-between; width: 100%; border: 1px solid var(--input) }
small { line-height: 1.3 }
