fieldset { display: grid; gap: 0.3rem; min-width: 0; }

.choice { display: flex; flex-wrap: wrap; align-items: center; gap: 0 0.4rem; width: auto; white-space: nowrap; padding: 0.5rem; border: 1px solid var(--border); border-radius: 8px; font-size: 0.85rem; cursor: pointer; }
.choice:has(:checked) { border-color: var(--primary); background: var(--muted); }
.outcome { margin-left: auto; }

.figures { display: grid; grid-template-columns: repeat(auto-fit, minmax(4rem, 1fr)); gap: 0.5rem; margin: 0; }
.figures dt { color: var(--muted-foreground); font-size: 0.76rem; }
.figures dd { margin: 0; font-weight: 700; }

@media (width < 30rem) {
  .choice .muted { display: none; }
}
