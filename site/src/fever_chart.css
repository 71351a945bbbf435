svg { display: block; width: 100%; overflow: visible }
text { fill: var(--muted-foreground); font-size: 12px; text-anchor: end }
circle { fill: var(--success-mark) }

.rule { stroke: var(--border) }
.damage { fill: var(--squiggle); opacity: 0.16 }
.intended { fill: none; stroke: var(--success-mark); stroke-width: 1.5; stroke-dasharray: 4 4 }
.actual { fill: none; stroke: var(--foreground); stroke-width: 1.8; stroke-linejoin: round }
.wrong :is(circle, text) { fill: var(--destructive); font-weight: 700 }

/* The whole drawing shrinks on a phone. */
@media (width < 780px) {
  text { font-size: 14px }
}
