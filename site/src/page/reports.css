.lab { min-height: 7.4rem; box-sizing: border-box; }
.lab.urgent { background: #2a1d4d; }
.lab.urgent h2 { color: #d5b8ff; }
.lab.urgent p { color: #e6dcf7; }
.lab button { background: var(--rye); color: #14082b; border: 0; font-weight: 600; }

.recall { min-height: 14.1rem; box-sizing: border-box; }
.flagged strong { font-size: 1.3rem; line-height: 1; color: var(--suspect); }

.stack-bar { display: flex; height: 9px; border-radius: 5px; overflow: hidden; background: #22354a; }
.fate-at_large { background: #ffdd9e; }
.fate-going_back { background: var(--suspect); }
.fate-returned { background: #b3660a; }
.fate-sold { background: var(--notice); }
.fate-thrown_out { background: var(--clean); }

dl { display: block; margin: 0; font-size: 12.5px; line-height: 1.45; }
dl div { display: flex; justify-content: space-between; }
dt { color: #b4c5d6; font-weight: 400; }
dd { margin: 0; font-variant-numeric: tabular-nums; }
i { display: inline-block; flex: none; width: 8px; height: 8px; margin-right: 7px; border-radius: 50%; }
.balance dl div:last-child { margin-top: 2px; border-top: 1px solid #2f4a66; }

.key { display: grid; gap: 0.4rem; margin: 0; padding: 0; list-style: none; color: #b4c5d6; }
.key li { display: flex; align-items: baseline; margin: 0; }
.key .suspect { background: var(--suspect); }
.key .notice { background: var(--notice); }
.key .clean { background: var(--clean); }
.key .rye { background: var(--rye); }
.key .preview { background: var(--preview); }
