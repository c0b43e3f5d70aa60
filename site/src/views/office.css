.figure { text-align: right; }

#takings { animation: ring-up 1.2s ease-out; }
@keyframes ring-up { from { border-color: var(--primary); box-shadow: 0 0 22px -4px var(--primary); } }
