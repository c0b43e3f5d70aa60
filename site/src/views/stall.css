h2 { margin: 0; font-size: 1.5rem; }
fieldset { display: grid; gap: 0.3rem; min-width: 0; }

.choice { display: grid; grid-template-columns: auto 3.2rem auto 1fr; align-items: center; gap: 0.4rem; width: auto; padding: 0.5rem; border: 1px solid var(--border); border-radius: 8px; font-size: 0.85rem; cursor: pointer; }
.choice:has(:checked) { border-color: var(--primary); background: var(--muted); }
.outcome { text-align: right; }
