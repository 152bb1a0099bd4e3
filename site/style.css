@import "stet/look";

@palette { color: #1f6470; gray: warm }

:root {
  --water: #4fbdfb;
  --font-heading: "Iowan Old Style", "Palatino Linotype", Palatino, Georgia, "Liberation Serif", serif;
}

@media (prefers-reduced-motion: reduce) {
  * { animation: none !important; transition: none !important }
}
