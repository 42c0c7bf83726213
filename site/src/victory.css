.victory {
  margin-top: 0.75rem;
  padding: 0.6rem 1rem 1rem;
  border: 3px dotted var(--marigold);
  border-radius: 1.2rem;
  background: #2e1830;
  text-align: center;
  animation: arrive 0.4s;
}

.victory :global(.stars) { font-size: clamp(1.6rem, 4vw, 3rem); line-height: 1.1 }
h2 { margin: 0; font-size: clamp(1.1rem, 2vw, 1.4rem) }
p { margin: 0.2rem 0 0.7rem }
.buttons { display: flex; align-items: center; justify-content: center; gap: 0.6rem }

/* On a phone the card takes the place of the story, and has its stars beside its heading. */
@media (width < 900px) or (height < 500px) {
  .victory {
    grid-area: brief;
    display: flex;
    flex-wrap: wrap;
    align-items: center;
    justify-content: center;
    column-gap: 0.5rem;
    margin: 0;
    padding: 0.3rem 0.5rem 0.5rem;
  }

  p { flex-basis: 100%; margin: 0 0 0.4rem }
}

@keyframes arrive {
  from { opacity: 0 }
}
