.workbench { display: flex; flex-direction: column; gap: 14px; min-width: 0 }
