progress { width: 100% }
.watch { margin: 0; padding: 0 }
li { display: grid; grid-template-columns: 4.75rem 1fr; align-items: baseline; padding: 0.2rem 0 }
b { font: italic 1rem var(--font-heading) }
