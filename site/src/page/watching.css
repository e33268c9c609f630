.banner {
  grid-column: 1 / -1;
  position: sticky;
  top: 0;
  z-index: 2;
  display: flex;
  align-items: center;
  gap: 0.6rem;
  padding: 0.3rem 0.9rem;
  background: #17465a;
  font-size: 12.5px;
  line-height: 1.3;
}

p { flex: 1; margin: 0; }
button { white-space: nowrap; }
