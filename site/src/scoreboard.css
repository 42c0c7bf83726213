h2 { margin: 0 0 0.25rem; font: 700 1.45rem var(--font-heading) }
p { margin: 0 }

.scoreboard {
  display: flex;
  align-items: center;
  justify-content: space-between;
  margin-top: 0.75rem;
  padding: 0.6rem 1rem;
  border-radius: var(--radius);
  background: #ffffff10;
}

dl { display: flex; gap: 1.5rem; margin: 0; text-align: center }
dt { color: var(--muted-foreground); font-size: 0.8rem; font-weight: 400 }
dd { margin: 0; font-size: 2rem; font-weight: 700; line-height: 1.1; font-variant-numeric: tabular-nums }
.moves { color: var(--marigold) }
ol { margin: 0; padding: 0 }
.goal { display: flex; align-items: center; gap: 0.4rem; margin: 0; font-size: 0.9rem }
.done { color: #7fdca0 }

/* On a phone these are cells of the page's intro, with the counts beside the choice of pot. */
@media (width < 900px) or (height < 500px) {
  .scoreboard { display: contents }
  .brief { grid-area: brief }
  .brief:has(~ :global(.victory)) { display: none }
  h2 { margin: 0; font-size: 1.1rem }
  p { font-size: 0.8125rem; line-height: 1.3 }
  dl { grid-area: score; gap: 0.9rem; align-self: center }
  dl > div { display: flex; align-items: baseline; gap: 0.3rem }
  dd { font-size: 1.3rem }
  ol { grid-area: goals; display: flex; flex-wrap: wrap; column-gap: 0.9rem; margin-top: 0.25rem }
  .goal { gap: 0.25rem; font-size: 0.75rem }
}

/* Beside the picture there's less width, so each count goes under its label. */
@media (width >= 600px) and (height < 500px) {
  dl > div { display: block }
  dt { font-size: 0.75rem; line-height: 1.1 }
  dd { font-size: 1.15rem }
  ol { column-gap: 0.4rem }
  .goal { gap: 0.15rem }

  /* The result needs their room, and says as much. */
  .scoreboard:has(~ :global(.victory)) ol { display: none }
}
