.page { display: grid; grid-template-columns: minmax(0, 1fr) }

/* On a phone, all that's needed for play fills the window, and the picture takes what's left. */
.first-screen { display: grid; grid-template: auto auto 1fr / minmax(0, 1fr); min-height: 100svh }

header { display: flex; align-items: center; gap: 0.15rem; padding: 0.2rem 0.6rem 0 1rem }

/* On a phone the name shrinks a little, to stay on one line beside three buttons. */
h1 { flex: 1; margin: 0; color: var(--marigold); font-size: min(1.2rem, 4.4vw) }
.unit { font-weight: 700 }

.intro {
  display: grid;
  grid-template: "notice notice" "picker score" "brief brief" "goals goals" / minmax(0, 1fr) auto;
  padding: 0 1rem 0.4rem;
}

main { display: grid; grid-template: minmax(min(55vw, 88svh), 1fr) auto / minmax(0, 1fr) }
.picture { position: relative; overflow: clip }
.picture :global(.stage) { position: absolute; inset: 0 }
aside { display: flex; flex-direction: column; gap: 0.75rem; padding: 0.75rem 1rem }

/* On a phone the pot is near the top of the picture, so this goes over the front row. */
.cheer {
  position: absolute;
  inset: auto 0 2px;
  width: fit-content;
  margin: auto;
  padding: 0 0.9em;
  border: 2px solid white;
  border-radius: 2em;
  background: #c81f62;
  color: white;
  font: 700 clamp(0.9rem, 2.4vw, 2rem) / 1.3 var(--font-heading);
  pointer-events: none;
  rotate: -2deg;
  animation: burst 0.4s cubic-bezier(0.3, 1.8, 0.5, 1);
}

@keyframes burst {
  from { scale: 0.3 }
}

/* On a phone that's held sideways, the picture has the whole height, and the rest is beside it. */
@media (width >= 600px) and (height < 500px) {
  .first-screen {
    height: 100svh;
    grid-template:
      "picture header" auto
      "picture intro" minmax(2.5rem, 1fr)
      "picture controls" auto / minmax(0, 1fr) clamp(19.5rem, 42vw, 24rem);
  }

  header { padding-inline: 0.75rem 0.25rem }
  h1 { font-size: 0.95rem }
  main { display: contents }
  .picture { grid-area: picture }
  .cheer { font-size: 0.9rem }

  /* Moves and Par keep their row, and what's under them scrolls if it's short of room. */
  .intro {
    grid-template:
      "picker score" auto
      "notice notice" minmax(0, auto)
      "brief brief" minmax(0, 1fr)
      "goals goals" minmax(0, auto) / minmax(0, 1fr) auto;
    padding: 0 0.75rem 0.25rem;
    overflow: clip;
  }

  .intro :global(:is(.notices, .brief, .victory, ol)) { overflow-y: auto }
  .intro :global(.notice) { margin-bottom: 0.25rem; font-size: 0.8125rem; line-height: 1.3 }
}

@media (width >= 900px) and (height >= 500px) {
  .page {
    height: 100dvh;
    grid-template: "main header" auto "main intro" auto "main aside" minmax(0, 1fr) / minmax(0, 1fr) 23rem;
  }

  .first-screen { display: contents }
  header { padding-block: 0.6rem 0.4rem }
  .intro { display: block; padding-block: 0.25rem 0.75rem }
  main { grid-area: main; grid-template-rows: minmax(0, 1fr) auto }
  .picture :global(.stage) { width: 88% }
  .cheer { inset: 1.5% 0 auto; padding-block: 0.15em; border-width: 3px }
  aside { overflow-y: auto; padding-top: 0 }
}
