.map { display: flex; flex-direction: column; height: 100%; user-select: none; }
.picture { position: relative; flex: 1; overflow: hidden; }
.no-gpu { position: absolute; inset: 40% 1rem auto; text-align: center; }

.name {
  position: absolute;
  translate: -50% 0;
  font: 11px/1.2 var(--font-sans);
  color: #d5e3ee;
  text-shadow: 0 1px 2px var(--ink), 0 0 4px var(--ink);
  white-space: nowrap;
  pointer-events: none;
}

.cursor {
  position: absolute;
  width: 12px;
  height: 12px;
  translate: -50% -50%;
  border: 2px solid var(--flour);
  border-radius: 50%;
  box-shadow: 0 0 0 1px var(--ink), inset 0 0 0 1px var(--ink);
  pointer-events: none;
}

canvas { cursor: grab; }
canvas.pointing { cursor: pointer; }

/* The hint, Undo and the zoom buttons have their own strip, so that they cover nothing. */
.strip { display: flex; align-items: center; gap: 0.5rem; padding: 1px 0.4rem 1px 0.7rem; }
.hint { flex: 1; margin: 0; color: #b4c5d6; font-size: 11.5px; line-height: 1.25; }

/* A third line would move the map under the pointer, so a narrow strip has Undo in the hint's place. */
.strip { container-type: inline-size; }
@container (max-width: 52rem) { .hint.yields { display: none; } }
