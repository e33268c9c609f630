figure { display: flex; flex-wrap: wrap; align-items: center; gap: 0.5rem 1rem; margin: 0.5rem 0; }
.frame { flex: 3 1 26rem; min-width: 0; }
figcaption { flex: 1 1 13rem; margin: 0; font-size: 12.5px; line-height: 1.35; color: #b4c5d6; }
figcaption p { margin: 0.6rem 0 0; }
ul { display: grid; gap: 0.4rem; margin: 0; padding: 0; list-style: none; }
li { display: flex; gap: 0.4rem; margin: 0; }
b { color: var(--flour); }
.empty { margin-block: 0.7rem; }

/* The last is for a label that several drills share. */
.style-1 { color: #5fe0a0; }
.style-2 { color: #ff94d2; }
.style-0 { color: #ffe066; }
.style-3 { color: var(--flour); }

.swatch { display: inline-block; flex: none; width: 16px; height: 16px; vertical-align: -2px; }
.plot { display: block; width: 100%; overflow: visible; }
text { fill: currentColor; font-size: 12px; text-anchor: middle; dominant-baseline: central; }
line { stroke: currentColor; }

.axes { color: #9fb4c8; }
.axes line { stroke: #263b52; }
.axes text { font-size: 11px; }
.axes .beside { text-anchor: end; }
.axes .title { font-size: 12px; fill: var(--flour); }

/* Lines that lie on one another still show each color. */
.joint { stroke-width: 1.5; opacity: 0.75; }
.joint.style-2 { stroke-dasharray: 6 6; }
.joint.style-0 { stroke-dasharray: 2 5; stroke-width: 2; }

.solid { fill: currentColor; }
.hollow { fill: none; stroke: currentColor; stroke-width: 1.6; }
.ring { fill: currentColor; fill-opacity: 0.15; stroke: currentColor; }

.label line { opacity: 0.55; }
.label text { font-weight: 600; paint-order: stroke; stroke: var(--popover); stroke-width: 3px; }
.as-set text { font-size: 14px; font-weight: 700; }
