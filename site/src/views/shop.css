.price:not([aria-disabled="true"]) { border-color: var(--primary); color: var(--primary); font-weight: 700; }
