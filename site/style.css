@import "stet/look";

@palette { color: #2560e0; gray: warm }

:root {
  --font-heading: "Iowan Old Style", Charter, Georgia, "Liberation Serif", serif;
  --paper: light-dark(#f6ecdc, #1b1720);
  --screen: light-dark(#ffffff, #121015);
  --panel: light-dark(#fffcf6, #26212d);
  --note: light-dark(#fffaeb, #211d26);
  --highlight: light-dark(#ffe9a0, #4d4020);
  --bubble: light-dark(#ecebf0, #302c38);
  --tray: light-dark(#d5d6de, #2c2933);
  --key: light-dark(#ffffff, #56515f);
  --blue: #2560e0;
  --squiggle: light-dark(#dc3327, #ff7b70);
}

html, body { background: var(--paper) }

.typo {
  text-decoration: underline wavy var(--squiggle);
  text-decoration-skip-ink: none;
  text-underline-offset: 0.14em;
}

.panel {
  display: flex;
  flex-direction: column;
  gap: 8px;
  padding: 16px 20px;
  border-radius: 16px;
  background: var(--panel);
  box-shadow: 0 1px 3px #3a200a22;
}

.panel :is(h2, p) { margin: 0 }
.panel h2 { font: 700 1.55rem/1.2 var(--font-heading); letter-spacing: 0 }
.panel .eyebrow + h2 { margin-top: -6px }

.eyebrow {
  color: var(--muted-foreground);
  font: 700 0.68rem/1.4 var(--font-sans);
  letter-spacing: 0.08em;
  text-transform: uppercase;
}

@media (prefers-reduced-motion: reduce) {
  * { animation: none !important; transition: none !important }
}
