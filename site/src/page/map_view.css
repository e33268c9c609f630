.map { position: relative; height: 100%; overflow: hidden; user-select: none; }
.no-gpu { position: absolute; inset: 40% 1rem auto; text-align: center; }

.name {
  position: absolute;
  translate: -50% 0;
  font: 11px/1.2 var(--font-sans);
  color: #d5e3ee;
  text-shadow: 0 1px 2px var(--ink), 0 0 4px var(--ink);
  white-space: nowrap;
  pointer-events: none;
}

canvas { cursor: grab; }
canvas.pointing { cursor: pointer; }

.hint {
  position: absolute;
  left: 0;
  bottom: 0;
  max-width: calc(100% - 9rem);
  margin: 0;
  padding: 0.15rem 0.7rem;
  border-top-right-radius: 6px;
  background: #0b1622c0;
  color: #b4c5d6;
  font-size: 11.5px;
  pointer-events: none;
}
