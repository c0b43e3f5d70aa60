fieldset { display: grid; gap: 0.3rem; min-width: 0; }
