.sum { display: flex; align-items: center; gap: 12px }
.total { font: 700 1.7rem var(--font-heading); white-space: nowrap }

ol { display: flex; gap: 4px; min-width: 0; margin: 0; padding: 0; list-style: none }
li { display: grid; width: 36px; min-width: 0; text-align: center }

.wanted { font: 1.05rem/1.4 var(--font-heading) }
.price { color: var(--muted-foreground); font-size: 0.8rem; line-height: 1.7 }

.pressed {
  border: 1.5px solid transparent;
  border-radius: 7px;
  background: var(--highlight);
  font-size: 1.15rem;
  line-height: 34px;
}

.exact .pressed { border-color: var(--success-mark); background: var(--success-soft) }
.missing .pressed { border: 1.5px dashed var(--input); background: none; color: var(--input) }
.extra .pressed { border-color: var(--destructive); background: var(--destructive-soft) }

.recent { color: var(--muted-foreground); font-size: 0.82rem }

.brief { display: none }

@media (width < 780px) {
  .brief {
    display: block;
    margin: 4px 0 0;
    overflow: hidden;
    color: var(--muted-foreground);
    font-size: 0.8rem;
    text-overflow: ellipsis;
    white-space: nowrap;
  }

  .cost { margin-right: 4px; padding: 1px 7px; border-radius: 7px; background: var(--highlight); color: var(--foreground) }
}
