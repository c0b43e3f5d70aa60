/* It keeps its size whatever it says, so the second half of a double click can't land on a band. */
#undo { display: block; width: 100%; height: 2.6rem; padding: 0 0.3rem; border-radius: var(--radius); font-size: 0.82rem; line-height: 1.15; white-space: normal; touch-action: manipulation; }
#undo small { display: block; font-size: 0.72rem; font-weight: 400; }

/* It's dimmed by color alone, so that its reason can still be read. */
#undo[aria-disabled="true"] { border-color: var(--border); background: var(--card); color: var(--muted-foreground); opacity: 1; }

@media (width < 68rem) {
  #undo { height: 3.25rem; }
}

@media (width < 22rem) {
  #undo { height: 3.7rem; }
}
