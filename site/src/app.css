main {
  display: grid;
  grid-template-columns: 410px minmax(0, 480px);
  justify-content: center;
  gap: 32px;
  padding: 16px 24px;
}
