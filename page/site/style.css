:root { font: 16px/1.5 system-ui, sans-serif; color: #22262b; background: #f7f6f2; }
main { max-width: 26rem; margin: 0 auto; padding: 2rem 1.25rem; }
button { padding: 0.45rem 0.8rem; font: inherit; }

.tools { display: flex; flex-wrap: wrap; gap: 0.5rem; }
.cells { display: grid; grid-template-columns: repeat(8, 1fr); }
.cells button { padding: 0; border: 1px solid #c5c7c9; }
.cells svg { display: block; width: 100%; }
