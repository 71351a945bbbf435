.outro { display: grid; gap: 10px; padding: 14px 8px 18px; outline: none; background: var(--tray) }
.row { justify-content: center; gap: 6px }

h3 { display: flex; align-items: center; justify-content: center; gap: 10px; margin: 0; font: 700 1.3rem var(--font-heading) }
