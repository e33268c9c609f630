.pointed {
  position: absolute;
  box-sizing: border-box;
  padding: 0.4rem 0.6rem;
  border: 1px solid #2f4a66;
  border-radius: 6px;
  background: #0b1622ee;
  font-size: 12px;
  line-height: 1.35;
  pointer-events: none;
}

p { margin: 0; }
strong { color: var(--preview); }
