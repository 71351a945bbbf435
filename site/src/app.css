main {
  display: grid;
  grid-template-columns: 260px minmax(0, 940px);
  justify-content: center;
  align-content: center;
  gap: 32px;
  min-height: 100dvh;
  padding: 16px 24px;
}

header { display: flex; flex-direction: column; gap: 16px; padding-top: 14px }
h1 { margin: 0 10px 6px; font: 700 2.9rem/1 var(--font-heading); letter-spacing: -0.02em }
h1 .typo { text-decoration-thickness: 0.05em }
.pitch { margin: 0 10px; color: var(--muted-foreground) }
.help { align-self: start }

.stage { display: grid; grid-template-columns: 410px minmax(0, 1fr); align-items: start; gap: 32px; margin: 0; padding: 0 }
