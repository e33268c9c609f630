.offer { display: flex; align-items: center; gap: 0.5rem; margin-left: auto; }
p { margin: 0; color: var(--flour); font-size: 11.5px; font-weight: 600; line-height: 1.25; }
button { flex: none; }

/* An empty one takes no room from the hint. */
.offer:not(:has(button)) { position: absolute; }
