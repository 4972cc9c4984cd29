@import "stet/look";

@palette { color: #e9a23b; gray: warm }

:root {
  --night: #0e1611;
  --font-heading: "Iowan Old Style", "Palatino Linotype", Palatino, Georgia, serif;
  background: var(--night);
}

body { background: none }

main { display: flex; flex-direction: column; height: 100dvh; padding: 1.5rem 2rem }

/* The bark is as large as this box allows, up to a size at which its cells are still pleasant. */
.table { container-type: size; flex: 1; display: grid; place-items: center }

.bark {
  --cell: min(100cqw / var(--across), 100cqh / var(--down), 6.5rem);
  width: calc(var(--cell) * var(--across));
  height: calc(var(--cell) * var(--down));
  touch-action: none;
}

.bark.over-shelf { cursor: ew-resize }

.message { min-height: 3em; text-align: center }
