.suggestions {
  display: flex;
  flex: none;
  align-items: center;
  justify-content: space-evenly;
  gap: 2px;
  height: 34px;
  padding: 5px 8px 0;
  background: var(--tray);
  font-size: 0.88rem;
  white-space: nowrap;
}

.peeking { background: var(--highlight) }
.source { overflow: hidden; font-size: 0.8rem; text-overflow: ellipsis; opacity: 0.75 }
.suggestion { padding: 2px 7px; border-radius: 7px }
.suggestion b { font-size: 0.75rem }
.won { background: #c62f24; color: white }
.won.meant { background: #17794a }

em { color: var(--destructive); font-style: normal }
.right em { color: var(--success) }
.verdict, .hindsight { font-size: 0.88rem }
.reasons { color: var(--muted-foreground); font-size: 0.8rem; white-space: normal }

.ranking :global(td), .ranking :global(th) { height: auto; padding-block: 4px }
.ranking :global(tr) { --row-background: var(--panel) }
.ranking :global(tbody tr:first-child) { --row-background: var(--destructive-soft) }
.right :global(tbody tr:first-child) { --row-background: var(--success-soft) }
