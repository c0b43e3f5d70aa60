dialog.help { width: min(38rem, 100vw - 1rem); max-width: none; }
dialog.help li { margin-bottom: 0.4rem; }
dialog.help li b { color: var(--primary); }
