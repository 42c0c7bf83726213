.stars { color: #ffffff38; white-space: nowrap }
.earned { color: var(--marigold) }

.victory {
  position: absolute;
  inset: 4% 1rem auto;
  max-width: 23rem;
  margin: auto;
  padding: 0.6rem 1rem 1rem;
  border: 3px dotted var(--marigold);
  border-radius: 1.2rem;
  background: #2e1830;
  box-shadow: 0 0 0 5px #2e1830, 0 12px 40px #0007;
  text-align: center;
  animation: arrive 0.4s 0.3s backwards;
}

.victory .stars { font-size: clamp(1.6rem, 4vw, 3rem); line-height: 1.1 }
h2 { margin: 0; font-size: clamp(1.1rem, 2vw, 1.4rem) }
p { margin: 0.2rem 0 0.7rem }
.buttons { display: flex; align-items: center; justify-content: center; gap: 0.6rem }

@keyframes arrive {
  from { opacity: 0 }
}
