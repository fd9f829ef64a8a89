@import "stet/look";

@palette { color: #e8923c; gray: warm }

:root {
  color-scheme: dark;
  --font-heading: "Iowan Old Style", "Palatino Linotype", Palatino, Georgia, "Liberation Serif", serif;
}

body { margin: 0; overflow: hidden }

main { position: fixed; inset: 0 }

canvas { display: block; width: 100%; height: 100%; touch-action: none }
