#drill { position: relative; }
#drill progress { position: absolute; inset: auto 0 0; width: 100%; height: 3px; }

/* The window can be several screens long, so Close stays in reach. */
header {
  position: sticky;
  top: 0;
  z-index: 5;
  display: flex;
  align-items: center;
  justify-content: space-between;
  margin: 0;
  padding-block: 1rem 0.5rem;
  background: var(--popover);
}

h2 { margin: 0; }
p { margin: 0 0 0.7rem; }
.progress { flex: 1 1 16rem; flex-wrap: nowrap; }
.progress progress { flex: 1; min-width: 0; }
.progress span { width: 2.6rem; text-align: right; }
