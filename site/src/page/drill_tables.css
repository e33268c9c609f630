.drill { display: grid; grid-template-columns: minmax(0, 1fr); gap: 0.5rem; }
h3 { margin: 0; }
h3 small { font-weight: 400; }
.drill .badge { margin-inline: 0.3rem 0; }
h4 { margin: 0.5rem 0 0; }
