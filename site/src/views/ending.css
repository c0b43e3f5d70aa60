#reckoning { gap: 0.75rem; padding: 1.1rem; border-color: var(--primary); box-shadow: 0 0 40px -14px var(--primary); outline: none; }
#reckoning h2 { margin-top: -0.5rem; color: var(--primary); font-size: 2rem; line-height: 1.05; }
#reckoning .total { padding-top: 0.5rem; border-top: 3px double var(--muted-foreground); font-size: 1.2rem; }
