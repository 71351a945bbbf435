.phone {
  position: relative;
  display: flex;
  flex-direction: column;
  width: 100%;
  max-width: 410px;
  height: clamp(600px, 100dvh - 32px, 860px);
  margin-inline: auto;
  overflow: hidden;
  border: 9px solid #1d1a22;
  border-radius: 40px;
  background: var(--screen);
  box-shadow: 0 0 0 2px #57505f, 0 24px 50px -18px #2a140a99;
}

header {
  display: flex;
  align-items: center;
  gap: 10px;
  padding: 12px 18px 9px;
  border-bottom: 1px solid var(--border);
}

hgroup { flex: 1; display: block; margin: 0; line-height: 1.2 }
h2 { margin: 0; font: 700 1rem var(--font-sans) }
hgroup p { margin: 2px 0 0; font-size: 0.75rem; color: var(--muted-foreground) }
