.controls {
  display: flex;
  flex-wrap: wrap;
  align-items: center;
  justify-content: center;
  gap: 0.4rem 1rem;
  padding: 0.6rem 1rem;
  background: #33172f;
  transition: background 0.2s;
}

.refused { background: #8f1420 }

/* There's room for two lines, so that the picture doesn't jump when the news changes. */
p { flex: 1 1 20rem; align-content: center; min-height: 2lh; margin: 0; font-size: 1rem }
.hint { min-width: 6.5em }
.buttons { display: flex; gap: 0.5rem }
.picked { display: none }
