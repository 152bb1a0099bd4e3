@import "stet/look";

@palette { color: #1f6470; gray: warm }

:root {
  --background: light-dark(#f3ebdb, #191715);
  --card: light-dark(#fdf9ef, #24211e);
  --popover: light-dark(#fdf9ef, #24211e);
  --secondary: light-dark(#f3ead5, #2d2925);
  --water: #4fbdfb;
  --worn-slates: #66726f;
  --tight-slates: #3f5a8c;
  --holed-slates: #b5705a;
  --tar: #141416;
  --slater: #f4f7fb;
  --carpenter: #ffd467;
  --font-heading: "Iowan Old Style", "Palatino Linotype", Palatino, Georgia, "Liberation Serif", serif;
}

h2, h3 { font-family: var(--font-heading) }
h2 { font-size: 1.4rem }
h3 { font-size: 1.15rem }
small { color: var(--muted-foreground) }
/* The sky has room for the zoom buttons, and the bottom corner has a bedroom. */
.zoomable-buttons { inset: 0.5rem 0.5rem auto auto }
/* What shows between them can be picked. */
.zoomable-buttons { pointer-events: none }
.zoomable-buttons button { pointer-events: auto }
/* The view jumps to the keyboard's focus, so that the page can scroll to where that ends up. */
.zoomable-picture:has(.pickable:focus-visible) { transition: none }

/* What takes the focus is scrolled clear of the desk's buttons, which stick to the bottom. */
@media (width < 56rem) {
  :root { scroll-padding-bottom: 4.25rem }
}

/* It's kept clear of a notice that's pinned to the top too. */
main:has(.save-notice.pinned) :focus-visible { scroll-margin-top: 6rem }

dialog.roomy { width: min(50rem, 100vw - 1.5rem); max-width: none }

@media (prefers-reduced-motion: reduce) {
  * { animation: none !important; transition: none !important }
}
