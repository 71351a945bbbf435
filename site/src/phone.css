.phone {
  position: relative;
  display: flex;
  flex-direction: column;
  width: 100%;
  max-width: 410px;
  height: clamp(600px, 100dvh - 32px, 860px);
  margin-inline: auto;
  overflow: hidden;
  border: 9px solid #1d1a22;
  border-radius: 40px;
  background: var(--screen);
  box-shadow: 0 0 0 2px #57505f, 0 24px 50px -18px #2a140a99;
}

.status-bar {
  display: grid;
  grid-template-columns: 1fr auto 1fr;
  align-items: center;
  padding: 7px 22px 0;
  font-size: 0.75rem;
  font-weight: 700;
}

.camera { width: 76px; height: 18px; border-radius: 9px; background: #1d1a22 }
.battery { display: flex; grid-column: 3; align-items: center; justify-content: end; gap: 4px }

header {
  display: flex;
  align-items: center;
  gap: 10px;
  padding: 6px 16px 8px;
  border-bottom: 1px solid var(--border);
}

hgroup { flex: 1; display: block; margin: 0; line-height: 1.2 }
h2 { margin: 0; font: 700 1rem var(--font-sans) }
hgroup p { margin: 2px 0 0; font-size: 0.75rem; color: var(--muted-foreground) }

.thermometer { display: flex; flex-wrap: wrap; align-items: baseline; justify-content: space-between; width: 108px }
.tube { width: 100%; height: 7px; border-radius: 4px; background: var(--bubble) }

.tube div {
  height: 100%;
  border-radius: inherit;
  background: linear-gradient(90deg, #3fb572, #f2b632 45px, #e5382c 100px);
  transition: width 0.5s;
}

@media (width < 1140px) {
  .phone { height: clamp(550px, 100dvh - 116px, 860px) }
}

@media (width < 780px) {
  .phone { height: clamp(560px, 100dvh - 100px, 860px); border-width: 3px; border-radius: 24px; box-shadow: none }
  .camera { display: none }
  header { padding-block: 2px 5px }
}
