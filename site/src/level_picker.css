.current { display: flex; align-items: center; gap: 0.75rem; margin-bottom: 0.5rem; font-size: 1.2rem }
.choices { display: grid; grid-template-columns: 1fr 1fr; gap: 0.5rem }

.choice {
  display: grid;
  justify-content: start;
  align-content: space-between;
  gap: 0;
  padding: 0.5rem 0.75rem;
  border: 1px solid transparent;
  border-radius: var(--radius);
  background: #ffffff10;
  text-align: start;
}

.choice:hover { background: #ffffff22 }
.choice[aria-current="true"] { border-color: var(--marigold) }
.own { display: grid; grid-template-columns: minmax(0, 1fr); gap: 0.5rem; margin-top: 1rem; outline: none }
.own header { display: flex; align-items: center; justify-content: space-between }
h3, p { margin: 0 }
.own-pot { display: flex; align-items: center; gap: 0.4rem }
.own-pot :global(.small) { min-width: 4em }
.own-pot .choice { flex: 1; min-width: 0 }
.total { align-self: center; margin-inline-end: auto }
