.victory {
  margin-top: 0.75rem;
  padding: 0.6rem 1rem 1rem;
  border: 3px dotted var(--marigold);
  border-radius: 1.2rem;
  background: #2e1830;
  text-align: center;
  animation: arrive 0.4s;
}

.victory :global(.stars) { font-size: clamp(1.6rem, 4vw, 3rem); line-height: 1.1 }
h2 { margin: 0; font-size: clamp(1.1rem, 2vw, 1.4rem) }
p { margin: 0.2rem 0 0.7rem }
.buttons { display: flex; align-items: center; justify-content: center; gap: 0.6rem }

@keyframes arrive {
  from { opacity: 0 }
}
