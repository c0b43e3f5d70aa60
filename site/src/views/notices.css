.notice { display: flex; align-items: center; justify-content: space-between; gap: 0.75rem; width: calc(min(var(--page-width), 100%) - 2 * var(--page-padding)); margin: 0 auto 0.6rem; padding-block: 0.4rem; }
p { margin: 0; }
button { flex: none; }

@media (width < 68rem) {
  .notice { width: calc(100% - 1rem); margin-bottom: 0.5rem; }
}

/* The warning about saving stays at the top of the window. */
#unsaved { position: sticky; z-index: 1; top: 0; margin: 0 0.5rem 0.5rem; padding: 0.3rem 0.7rem; border: 1px solid var(--primary); background: var(--popover); font-size: 0.87rem; line-height: 1.25; }

/* In a wide window it's one line, over the seer and the charts. style.css makes room for it. */
@media (width >= 68rem) {
  #unsaved {
    width: calc(min(var(--page-width), 100%) - 2 * var(--page-padding) - var(--side-width) - var(--main-gap));
    height: var(--unsaved-height);
    margin: 0 0 var(--unsaved-gap) calc(max(0px, (100% - var(--page-width)) / 2) + var(--page-padding));
  }
}
