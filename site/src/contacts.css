.contacts { display: flex; flex-direction: column; gap: 4px; margin: 0; overflow: visible; border: 0; box-shadow: none }

.contacts :global([role="tab"]) {
  justify-content: start;
  gap: 10px;
  height: auto;
  margin: 0;
  padding: 7px 10px;
  border: 0;
  border-radius: 14px;
  box-shadow: none;
  color: var(--foreground);
  text-align: start;
}

.contacts :global([role="tab"]:hover) { background: color-mix(in srgb, var(--panel) 55%, transparent) }
.contacts :global([role="tab"][aria-selected="true"]) { background: var(--panel); box-shadow: 0 1px 3px #3a200a22 }
.contacts :global(.face) { flex: none; width: 44px; height: 44px }

.who { display: grid; flex: 1; line-height: 1.25; white-space: normal }
.who small { color: var(--muted-foreground); font-weight: 400 }

.hearts { display: inline-flex; gap: 1px; color: var(--input); font-size: 0.85em }
.earned { color: #e5384f }
.earned :global(svg) { fill: currentColor }
