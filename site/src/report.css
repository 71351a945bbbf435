.summary { font-size: 0.88rem }
.words { display: flex; flex-wrap: wrap; gap: 4px }

button { width: auto; min-height: 26px; padding: 1px 9px; border-radius: 7px; background: var(--paper); font-size: 0.88rem }
button[aria-pressed="true"] { box-shadow: 0 0 0 2px var(--foreground) }
.follow-up { border: 1px dashed currentColor }
.wrong { background: var(--destructive-soft); color: var(--destructive); font-weight: 700 }
del { color: var(--muted-foreground); font-weight: 400 }
