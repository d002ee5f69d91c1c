@import "stet/look";

@palette { color: #6fc3e0 }

:root {
  --font-heading: "Iowan Old Style", "Palatino Linotype", Palatino, Georgia, "Liberation Serif", serif;
}

body { background: #0b1b27 }

canvas { display: block; width: 100% }

#ice { height: 380px }
