.contacts { display: flex; flex-direction: column; gap: 4px; margin: 0; overflow: visible; border: 0; box-shadow: none }

.contacts :global([role="tab"]) {
  justify-content: start;
  gap: 10px;
  height: auto;
  margin: 0;
  padding: 7px 10px;
  border: 0;
  border-radius: 14px;
  box-shadow: none;
  color: var(--foreground);
  text-align: start;
}

.contacts :global([role="tab"]:hover) { background: color-mix(in srgb, var(--panel) 55%, transparent) }
.contacts :global([role="tab"][aria-selected="true"]) { background: var(--panel); box-shadow: 0 1px 3px #3a200a22 }
.contacts :global(.face) { flex: none; width: 44px; height: 44px }

.who { display: grid; flex: 1; line-height: 1.25; white-space: normal }
.who small { color: var(--muted-foreground); font-weight: 400 }

.hearts { display: inline-flex; gap: 1px; color: var(--input); font-size: 0.85em }
.earned { color: #e5384f }
.earned :global(svg) { fill: currentColor }

/* On a narrow screen, the list is a row of faces, and only a screen reader gets the names. */
@media (width < 1140px) {
  .contacts { flex-direction: row; grid-column: 1 / -1; gap: 2px }
  .contacts :global([role="tab"]) { flex: 1; flex-direction: column; gap: 1px; min-width: 0; padding: 3px }
  .contacts :global(.face) { width: 36px; height: 36px }
  .who { position: absolute; width: 1px; height: 1px; overflow: hidden; clip-path: inset(50%) }
}
