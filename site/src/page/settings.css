.line { display: flex; align-items: center; gap: 0.4rem; white-space: nowrap; }
.line select { flex: 1; min-width: 0; padding-inline: 0.4rem 1.4rem; min-height: 0; height: 1.9rem; padding-block: 0; font-size: inherit; }
.segmented { margin-left: auto; }
.segmented button { padding-inline: 0.5rem; font-size: 12px; }
output { font-weight: 600; color: var(--clean); }
input[type=range] { margin: 0; min-height: 0; height: 1.2rem; accent-color: var(--clean); }
label { font-size: inherit; font-weight: 400; }
label b { color: #c9a3ff; }
