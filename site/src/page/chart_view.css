.chart { position: relative; height: 100%; overflow: hidden; user-select: none; }
.lane, .time { position: absolute; line-height: 1; color: #9fb4c8; white-space: nowrap; pointer-events: none; }
.lane { left: 0; width: 92px; text-align: right; translate: 0 -50%; }
.lane.closed { text-decoration: line-through; }
.time { top: 5px; translate: -50% 0; font-size: 10px; color: #7890a8; }
canvas { cursor: grab; }
canvas.pointing { cursor: pointer; }
.to-now { position: absolute; top: 0.4rem; right: 0.5rem; }
