.controls {
  display: flex;
  flex-wrap: wrap;
  align-items: center;
  justify-content: center;
  gap: 0.4rem 1rem;
  padding: 0.6rem 1rem;
  background: #33172f;
  transition: background 0.2s;
}

.refused { background: #8f1420 }

/* There's room for two lines, so that the picture doesn't jump when the news changes. */
p { flex: 1 1 20rem; align-content: center; min-height: 2lh; margin: 0; font-size: 1rem }
.hint { min-width: 6.5em }
.buttons { display: flex; gap: 0.5rem }
.picked { display: none }

@media (width < 900px) or (height < 500px) {
  .controls { gap: 0.25rem 1rem; padding-block: 0.35rem 0.5rem }
  p { font-size: 0.875rem; line-height: 1.3 }
  .picked { display: block; flex-basis: 100%; min-height: 1lh; color: var(--marigold) }
}

/* Beside the picture, the buttons share the little width that there is. */
@media (width >= 600px) and (height < 500px) {
  .controls { padding-inline: 0.75rem }
  .buttons { flex: 1 }
  .buttons button { flex: 1; min-width: 0; padding-inline: 0.25rem }
}
