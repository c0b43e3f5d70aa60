.notice { display: flex; align-items: center; justify-content: space-between; gap: 0.75rem; width: calc(min(var(--page-width), 100%) - 2 * var(--page-padding)); margin: 0 auto 0.6rem; padding-block: 0.4rem; }
p { margin: 0; }
button { flex: none; }

@media (width < 68rem) {
  .notice { width: calc(100% - 1rem); margin-bottom: 0.5rem; }
}
