@import "stet/look";

@palette { color: #e9a23b; gray: warm }

:root {
  --night: #0e1611;
  --font-heading: "Iowan Old Style", "Palatino Linotype", Palatino, Georgia, serif;
  background: var(--night);
}

body { background: none }

.page {
  display: grid;
  grid-template-columns: minmax(0, 1fr) minmax(0, 2fr);
  height: 100dvh;
  min-height: 38rem;
  background: var(--night);
  isolation: isolate;
  position: relative;
}

/* Behind everything is a misty wood, which darkens when the puzzle is solved. */
.page::before {
  content: "";
  position: absolute;
  inset: 0;
  z-index: -1;
  background:
    linear-gradient(90deg, transparent 22%, var(--night) 52%),
    linear-gradient(transparent 62%, #0b130d 92%),
    linear-gradient(91deg, transparent 2%, #14261b 2.3% 4.4%, transparent 4.8% 28%, #14261b 28.4% 31%, transparent 31.4%),
    linear-gradient(88.5deg, transparent 6.6%, #1d3826aa 7% 7.8%, transparent 8.2% 24.6%, #1d3826aa 25% 26%, transparent 26.4% 34%, #1d3826aa 34.4% 35.6%, transparent 36%),
    radial-gradient(ellipse 48% 95% at 10% 12%, #9db56e, #41643f 45%, #16291d);
  transition: opacity 2s;
}

.page.solved::before { opacity: 0.25 }

.trunk { width: 100%; height: 100%; min-height: 0; cursor: grab; touch-action: pan-y }

main { display: flex; flex-direction: column; min-height: 0; padding: 1.5rem 2rem }

/* The bark is as large as this box allows, up to a size at which its cells are still pleasant. */
.table { container-type: size; flex: 1; display: grid; place-items: center }

.bark {
  --cell: min(100cqw / var(--across), 100cqh / var(--down), 6.5rem);
  width: calc(var(--cell) * var(--across));
  height: calc(var(--cell) * var(--down));
  touch-action: none;
}

.bark.over-shelf { cursor: ew-resize }

.message { height: 3em; text-align: center }
