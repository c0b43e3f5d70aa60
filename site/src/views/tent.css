.tent.panel { padding: 0; gap: 0; overflow: hidden; }
canvas { display: block; width: 100%; height: auto; aspect-ratio: 280 / 250; }

#speech { min-height: 5.3rem; margin: 0; padding: 0.65rem 0.8rem 0.3rem; font: italic 1.05rem/1.3 var(--font-heading); }
#speech b { color: var(--primary); font-style: normal; }

.trickle { display: grid; grid-template-columns: 1fr auto; align-items: center; gap: 0.5rem; padding: 0 0.8rem 0.7rem; font-weight: 600; }
.pips { grid-column: 1 / -1; display: flex; gap: 4px; }
.pips i { flex: 1; height: 9px; border-radius: 3px; background: var(--accent); transition: background 0.2s; }
.pips .free { background: #c9b2ff; box-shadow: 0 0 8px #9a73ff; }
.pips .loading { background: repeating-linear-gradient(120deg, #c9b2ff 0 4px, var(--accent) 4px 8px); }

@media (width < 68rem) {
  .tent.panel { grid-template-columns: clamp(8rem, 24vw, 11rem) 1fr; }
  canvas { grid-row: span 2; align-self: center; }
  #speech { min-height: 4.9rem; padding: 0.4rem 0.6rem 0.2rem; font-size: clamp(0.88rem, 2.4vw, 1.15rem); line-height: 1.2; }
  .trickle { gap: 0.25rem; padding: 0 0.6rem 0.3rem; font-size: 0.8rem; }
}

/* With large text on a phone, the picture shrinks, and the details get a row of their own. */
@media (width < 22rem) {
  .tent.panel { grid-template-columns: 30% 1fr; }
  canvas { grid-row: auto; }
  .trickle { grid-column: 1 / -1; }
}
