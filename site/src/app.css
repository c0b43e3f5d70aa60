.masthead { display: flex; flex-wrap: wrap; align-items: center; gap: 0 1.5rem; min-height: var(--masthead-height); }
.masthead h1 { flex: 1; margin: 0; font-size: 1.8rem; white-space: nowrap; }
.masthead h1 i { color: var(--primary); font-weight: 400; }
.masthead nav { display: flex; gap: 0.1rem; }
.masthead dl { display: flex; gap: 1.75rem; margin: 0; }
.masthead dt { color: var(--muted-foreground); font-size: 0.72rem; }
.masthead dd { margin: 0; font: 700 1.35rem/1.1 var(--font-heading); font-variant-numeric: lining-nums; }
#purse { color: var(--primary); }
#hindsight { color: var(--muted-foreground); font-size: 0.85rem; font-style: italic; font-weight: 400; }

.next { display: block; width: 100%; height: auto; padding: 0.45rem; font-size: 1.05rem; font-weight: 700; line-height: 1.3; }
.next:not(.primary) { border-color: var(--primary); background: var(--muted); }
.next small { display: block; color: inherit; font-size: 0.76rem; font-weight: 400; }

@media (width < 52rem) {
  .masthead { justify-content: space-between; gap: 0.2rem 0.5rem; padding: 0.4rem 0.75rem 0.5rem; }
  .masthead h1 { flex-basis: 8rem; font-size: 1.3rem; line-height: 1; }
  .masthead h1 i { display: block; }
  .masthead nav { order: 1; width: 100%; justify-content: space-between; }
  .masthead dl { gap: 1rem; }
  .masthead dd { font-size: 1.1rem; }
}

@media (width < 22rem) {
  .masthead nav { flex-wrap: wrap; }
  .masthead nav button:not(.icon) { padding-inline: 0.15rem; }
  .next { padding: 0.15rem; font-size: 0.88rem; line-height: 1.15; white-space: normal; }
}
