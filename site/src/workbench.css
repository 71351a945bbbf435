.workbench { display: flex; flex-direction: column; gap: 14px; min-width: 0 }

.prices { display: grid; grid-template-columns: repeat(3, 1fr); gap: 8px; margin: 0; padding: 0; list-style: none }
.prices li { padding: 8px 10px; border-radius: 10px; background: var(--paper); font-size: 0.82rem; line-height: 1.25 }
.prices b { display: block; font: 700 1.5rem/1.2 var(--font-heading) }
