.keypad {
  position: relative;
  display: grid;
  grid-template: repeat(4, clamp(36px, 5.4dvh, 44px)) / repeat(20, minmax(0, 1fr));
  gap: 6px 4px;
  padding: 6px 6px 16px;
  background: var(--tray);
  user-select: none;
  touch-action: manipulation;
}

.key {
  position: relative;
  display: flex;
  align-items: center;
  justify-content: center;
  gap: 4px;
  min-width: 0;
  min-height: 0;
  padding: 0;
  border-radius: 7px;
  background: var(--key);
  box-shadow: 0 1.5px 0 #0005;
  font-size: 1.2rem;
  transition: background-color 0.15s, rotate 0.4s;
}

.key:active, .struck { z-index: 1; translate: 0 1.5px; background: var(--highlight); box-shadow: none }

.key.dead { z-index: 1; background: #17141b; color: #ff8f87; box-shadow: none; cursor: not-allowed; rotate: -4deg }
.key.dead.target { box-shadow: 0 0 0 2.5px #ffc526 }
.dead:nth-child(even) { rotate: 3deg }
.dead.struck { animation: rattle 0.1s 2 }

/* Each label is on a patch of its key's color, which the cracks pass under. */
.letter, small { z-index: 1; border-radius: 4px; background: inherit }
.letter { padding: 0 2px; line-height: 1.2 }

small {
  position: absolute;
  z-index: 2;
  top: 1px;
  right: 1px;
  padding: 1px 2px 0 1px;
  color: color-mix(in srgb, currentColor 70%, transparent);
  font-size: 0.62rem;
  line-height: 1;
}

.key:has(.touching) { background: var(--highlight) }

.tool { background: color-mix(in srgb, var(--key) 45%, var(--tray)); font-size: 0.85rem }
.tool:disabled { opacity: 0.45 }
.drain { font-size: 0.7rem }
.peek { grid-area: 4 / 1 / auto / span 5 }
.hint { grid-area: 4 / 16 / auto / span 5 }
.erase { grid-area: 3 / 17 / auto / span 4; font-size: 1.1rem }
.space { grid-area: 4 / 6 / auto / span 10; font-size: 0.85rem }
.space.ready { background: var(--blue); color: white }

@media (width < 780px) {
  .keypad { padding-bottom: 10px }
}

@keyframes rattle { 25% { translate: -3px 0 } 75% { translate: 3px 0 } }
