h2 { margin: 0 0 0.25rem; font: 700 1.45rem var(--font-heading) }
p { margin: 0 }

.scoreboard {
  display: flex;
  align-items: center;
  justify-content: space-between;
  margin-top: 0.75rem;
  padding: 0.6rem 1rem;
  border-radius: var(--radius);
  background: #ffffff10;
}

dl { display: flex; gap: 1.5rem; margin: 0; text-align: center }
dt { color: var(--muted-foreground); font-size: 0.8rem; font-weight: 400 }
dd { margin: 0; font-size: 2rem; font-weight: 700; line-height: 1.1; font-variant-numeric: tabular-nums }
.moves { color: var(--marigold) }
ol { margin: 0; padding: 0 }
.goal { display: flex; align-items: center; gap: 0.4rem; margin: 0; font-size: 0.9rem }
.done { color: #7fdca0 }
