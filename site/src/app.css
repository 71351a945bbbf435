main {
  display: grid;
  grid-template-columns: 260px minmax(0, 940px);
  justify-content: center;
  align-content: center;
  gap: 32px;
  min-height: 100dvh;
  padding: 16px 24px;
}

header { display: flex; flex-direction: column; gap: 16px; padding-top: 14px }
h1 { margin: 0 10px 6px; font: 700 2.9rem/1 var(--font-heading); letter-spacing: -0.02em }
h1 .typo { text-decoration-thickness: 0.05em }
.pitch { margin: 0 10px; color: var(--muted-foreground) }

.stage { display: grid; grid-template-columns: 410px minmax(0, 1fr); align-items: start; gap: 32px; margin: 0; padding: 0 }

@media (width < 1140px) {
  main { grid-template-columns: minmax(0, 940px); align-content: start; gap: 8px; padding: 8px 16px 16px }
  header { display: grid; grid-template-columns: 1fr auto; align-items: center; gap: 2px; padding: 0 }
  h1 { margin: 0 4px; font-size: 1.4rem }
  .pitch { display: none }
  .stage { gap: 16px }
}

@media (width < 780px) {
  main { padding-inline: 6px }
  .stage { grid-template-columns: minmax(0, 410px); justify-content: center }
}
