@import "stet/look";
@palette { color: #3f9fb5; gray: cool }

/* These colors mean the same here as they do in the pictures. See src/draw/colors.stet. */
:root {
  --flour: #f1eee4;
  --suspect: #ffa318;
  --notice: #ff4a66;
  --rye: #a96bff;
  --clean: #6fe3d0;
  --preview: #6cc4ff;
  --ink: #0b1622;
  --font-size: 14px;
  --spacing: 3.5px;
}

html, body, main { margin: 0; height: 100%; overflow: hidden; background: var(--ink); }
canvas { position: absolute; inset: 0; width: 100%; height: 100%; touch-action: none; }
canvas:focus-visible { outline: 2px solid var(--clean); outline-offset: -2px; }

/* A picture's keys are listed while the keyboard is on it. */
.keys { display: none; position: absolute; z-index: 1; right: 4px; bottom: 4px; margin: 0 0 0 4px; padding: 1px 6px; border-radius: 4px; background: #0b1622dd; font-size: 11.5px; pointer-events: none; }
canvas:focus-visible + .keys { display: block; }

/* The look's gray surfaces are tinted to match the night. */
main {
  --background: #0b1622;
  --card: #101e2e;
  --popover: #132335;
  --muted: #16283b;
  --secondary: #1b3047;
  --accent: #27425f;
  --border: #22354a;
}

main { display: grid; grid-template: auto minmax(0, 1fr) / minmax(0, 1fr) 290px; }
main:has(> .banner) { grid-template-rows: auto auto minmax(0, 1fr); }

.bar {
  grid-column: 1 / -1;
  display: flex;
  align-items: center;
  gap: 0.4rem;
  padding: 0.35rem 0.9rem;
  border-bottom: 1px solid #22354a;
}

.bar h1 { margin: 0 0.4rem 0 0; font: italic 600 1.3rem Georgia, "Liberation Serif", serif; color: var(--flour); }
.transport { --gap: 0.2rem; margin-left: auto; flex-wrap: nowrap; }
.transport span { margin-right: 0.4rem; }

aside { overflow-y: auto; border-left: 1px solid #22354a; font-size: 12.5px; line-height: 1.35; }
aside section { display: flex; flex-direction: column; gap: 0.45rem; padding: 0.7rem 0.9rem; }
aside section + section { border-top: 1px solid #22354a; }
aside h2 { display: flex; align-items: center; gap: 0.45rem; margin: 0; font-size: 13.5px; color: var(--flour); }
aside p { margin: 0; color: #b4c5d6; }

.map .zoomable-buttons { position: static; }
dialog.history, dialog.drills { width: min(59rem, 94vw); max-width: none; }
dialog.drills { padding-top: 0; scroll-padding-top: 3.5rem; }

/* A warning's button has no label, and nothing to do. See src/page/tools.stet. */
.toasts button:empty { display: none; }

.bar .tools { flex-wrap: nowrap; }
.bar h1, .bar button { white-space: nowrap; }
.bar > button { padding-inline: 0.4rem; }

@media (max-width: 1270px) {
  .bar > button span, .bar .tools span { display: none; }
}

/* On a phone the panel goes under the pictures, and the page scrolls. */
@media (max-width: 760px) {
  main { grid-template: auto calc(max(30rem, 66dvh) + 2rem) auto / minmax(0, 1fr); overflow-y: auto; }
  main:has(> .banner) { grid-template-rows: auto auto calc(max(30rem, 66dvh) + 2rem) auto; }
  .bar { flex-wrap: wrap; gap: 0.2rem 0.3rem; padding-inline: 0.6rem; }
  .bar h1 { font-size: 1.1rem; }
  .bar .tools, .bar > button { order: 1; }
  .bar > button, .bar .tools button { padding-inline: 0.45rem; }
  aside { overflow: visible; border-left: 0; }
}
