.thread {
  flex: 1;
  min-height: 0;
  overflow-y: auto;
  scrollbar-width: thin;
  outline-offset: -2px;
}

ol { display: flex; flex-direction: column; gap: 5px; margin: 0; padding: 12px; list-style: none }
li { animation: arrive 0.25s ease-out }

.bubble { max-width: 82%; padding: 7px 13px; border-radius: 18px; font-size: 0.97rem; line-height: 1.3 }
.theirs, .typing { align-self: start; border-bottom-left-radius: 5px; background: var(--bubble) }

.mine {
  --squiggle: #ffd95e;
  align-self: end;
  margin-block: 3px;
  border-bottom-right-radius: 5px;
  background: var(--blue);
  color: white;
}

.mine .typo { font-weight: 700 }

.aside {
  margin: 4px 20px;
  color: var(--muted-foreground);
  font-size: 0.8rem;
  text-align: center;
  text-wrap: balance;
}

.typing { display: flex; gap: 4px; padding: 13px }
.typing i { width: 7px; height: 7px; border-radius: 50%; background: currentColor; animation: pulse 0.5s infinite alternate }
.typing i:nth-child(2) { animation-delay: 0.15s }
.typing i:nth-child(3) { animation-delay: 0.3s }

@keyframes arrive { from { opacity: 0; translate: 0 8px } }
@keyframes pulse { from { opacity: 0.6 } to { opacity: 0.15 } }
