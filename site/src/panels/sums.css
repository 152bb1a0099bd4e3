.sums { display: block; margin: 0 }
div { display: flex; justify-content: space-between; padding: 0.1rem 0 }
div:last-child { margin-top: 0.2rem; border-top: 3px double var(--border); font-weight: 700 }
dt, dd { margin: 0; color: inherit; font: inherit }
