.help { align-self: start }

.prices { display: grid; grid-template-columns: repeat(3, 1fr); gap: 8px; margin: 0; padding: 0; list-style: none }
.prices li { padding: 8px 10px; border-radius: 10px; background: var(--paper); font-size: 0.82rem; line-height: 1.25 }
.prices b { display: block; font: 700 1.5rem/1.2 var(--font-heading) }

/* This is where app.css makes the header a grid. */
@media (width < 1140px) {
  .help { grid-area: 1 / 2 }
}
