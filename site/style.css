@import "stet/look";

@palette { color: #1f6470; gray: warm }

:root {
  --background: light-dark(#efe6d3, #191715);
  --card: light-dark(#fdf9ef, #24211e);
  --water: #4fbdfb;
  --font-heading: "Iowan Old Style", "Palatino Linotype", Palatino, Georgia, "Liberation Serif", serif;
}

h2 { font-size: 1.25rem }
h3 { font-size: 1.05rem }

@media (prefers-reduced-motion: reduce) {
  * { animation: none !important; transition: none !important }
}
