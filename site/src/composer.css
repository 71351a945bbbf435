.composer { padding: 8px 12px; border-top: 1px solid var(--border); background: var(--note) }
p { margin: 0 }

.script { font: 1.25rem/1.6 var(--font-heading) }
.done { opacity: 0.45 }
.current { padding: 1px 6px 2px; border-radius: 7px; background: var(--highlight); font-weight: 700 }
:not(.done) > .lost { color: var(--destructive); text-decoration: underline dotted 2px; text-underline-offset: 3px }

.lookalikes { color: var(--muted-foreground); font-size: 0.8rem }
.lookalikes b { color: var(--foreground); font-weight: 600 }

.following-up { background: color-mix(in srgb, var(--blue) 12%, var(--screen)); box-shadow: 0 2px 0 var(--blue) inset }
.following-up .eyebrow { color: var(--foreground) }
.script small { color: var(--muted-foreground); font: 0.8rem var(--font-sans) }
.gamble { color: var(--destructive); font-size: 0.8rem; font-weight: 700; line-height: 1.2 }

.entry { display: flex; align-items: center; gap: 8px; margin-top: 6px }
.leave { min-height: 36px; padding: 0 14px; border-radius: 18px; white-space: nowrap }

.draft {
  flex: 1;
  min-width: 0;
  padding: 6px 14px;
  border: 1px solid var(--border);
  border-radius: 18px;
  outline: none;
  background: var(--screen);
  font-size: 1rem;
}

.typed { padding-right: 1px; border-right: 2px solid var(--blue); font-weight: 700; animation: blink 1.1s steps(1) infinite }
.nudge { margin-left: 3px; color: var(--muted-foreground); font-size: 0.85rem; font-style: italic }

@media (width < 780px) {
  .composer { padding-block: 6px 4px }
}

@keyframes blink { 50% { border-color: transparent } }
