@import "stet/look";
@palette { color: #3f9fb5 }

/* These colors mean the same here as they do in the pictures. See src/draw/colors.stet. */
:root {
  --flour: #f1eee4;
  --suspect: #ffa318;
  --notice: #ff4a66;
  --rye: #a96bff;
  --clean: #6fe3d0;
  --preview: #6cc4ff;
  --ink: #0b1622;
  --font-size: 14px;
  --spacing: 3.5px;
}

html, body, main { margin: 0; height: 100%; overflow: hidden; background: var(--ink); }
canvas { position: absolute; inset: 0; width: 100%; height: 100%; touch-action: none; }

main { display: grid; grid-template-rows: auto minmax(0, 1fr); }

.bar {
  display: flex;
  align-items: center;
  gap: 0.4rem 1.2rem;
  padding: 0.35rem 0.9rem;
  border-bottom: 1px solid #22354a;
}

.bar h1 { margin: 0; font: italic 600 1.3rem Georgia, "Liberation Serif", serif; color: var(--flour); }
.transport { --gap: 0.2rem; margin-left: auto; flex-wrap: nowrap; }
.transport span { margin-right: 0.4rem; }
