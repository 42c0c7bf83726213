header { display: flex; align-items: center; gap: 0.15rem; padding: 0.2rem 0.6rem 0 1rem }

/* On a phone the name shrinks a little, to stay on one line beside three buttons. */
h1 { flex: 1; margin: 0; color: var(--marigold); font-size: min(1.2rem, 4.4vw) }
.unit { font-weight: 700 }

.picture { position: relative; overflow: clip }
.picture :global(.stage) { position: absolute; inset: 0 }
aside { display: flex; flex-direction: column; gap: 0.75rem; padding: 0.75rem 1rem }

/* On a phone the pot is near the top of the picture, so this goes over the front row. */
.cheer {
  position: absolute;
  inset: auto 0 2px;
  width: fit-content;
  margin: auto;
  padding: 0 0.9em;
  border: 2px solid white;
  border-radius: 2em;
  background: #c81f62;
  color: white;
  font: 700 clamp(0.9rem, 2.4vw, 2rem) / 1.3 var(--font-heading);
  pointer-events: none;
  rotate: -2deg;
  animation: burst 0.4s cubic-bezier(0.3, 1.8, 0.5, 1);
}

@keyframes burst {
  from { scale: 0.3 }
}
