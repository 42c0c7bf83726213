/*
The page has three layouts, and the window's size chooses one.

  Sideways   under 500 px high and at least 600 wide, as on a phone that's held sideways
  Desk       at least 500 px high and 900 wide
  Upright    any other window, as on a phone that's held upright

The order of the sections matters. Upright's frame is what the other two start from, and Sideways
builds on the phone's smaller parts, so it has to come after them.

Each part's own sheet has what doesn't depend on the layout, and the sizes that it starts from.
Those sheets come after this one, so the selectors here begin with .page, to outweigh theirs.
*/

/* Upright. All that's needed for play fills the window, and the picture takes what's left. */
.page { display: grid; grid-template-columns: minmax(0, 1fr) }
.page .first-screen { display: grid; grid-template: auto auto 1fr / minmax(0, 1fr); min-height: 100svh }
.page main { display: grid; grid-template: minmax(min(55vw, 88svh), 1fr) auto / minmax(0, 1fr) }
.page .notices { grid-area: notice }

.page .intro {
  display: grid;
  grid-template: "notice notice" "picker score" "brief brief" "goals goals" / minmax(0, 1fr) auto;
  padding: 0 1rem 0.4rem;
}

/* The phone's smaller parts, for both Upright and Sideways. */
@media (width < 900px) or (height < 500px) {
  /* These are cells of the intro, with the counts beside the choice of pot. */
  .page .intro > .current { grid-area: picker; margin-bottom: 0.25rem }
  .page .brief { grid-area: brief }
  .page .brief h2 { margin: 0; font-size: 1.1rem }
  .page .brief p { font-size: 0.8125rem; line-height: 1.3 }
  .page .scoreboard { display: contents }
  .page .scoreboard dl { grid-area: score; gap: 0.9rem; align-self: center }
  .page .scoreboard dl > div { display: flex; align-items: baseline; gap: 0.3rem }
  .page .scoreboard dd { font-size: 1.3rem }
  .page .scoreboard ol { grid-area: goals; display: flex; flex-wrap: wrap; column-gap: 0.9rem; margin-top: 0.25rem }
  .page .goal { gap: 0.25rem; font-size: 0.75rem }

  /* The result takes the place of the story, and has its stars beside its heading. */
  .page .brief:has(~ .victory) { display: none }
  .page .victory > p { flex-basis: 100%; margin: 0 0 0.4rem }

  .page .victory {
    grid-area: brief;
    display: flex;
    flex-wrap: wrap;
    align-items: center;
    justify-content: center;
    column-gap: 0.5rem;
    margin: 0;
    padding: 0.3rem 0.5rem 0.5rem;
  }

  .page .controls { gap: 0.25rem 1rem; padding-block: 0.35rem 0.5rem }
  .page .controls p { font-size: 0.875rem; line-height: 1.3 }
  .page .picked { display: block; flex-basis: 100%; min-height: 1lh; color: var(--marigold) }

  /* This keeps all of the rules and their button on one screen. */
  .page .help { padding: 1rem }
  .page .help > :is(p, ul) { font-size: 0.875rem }
}

/* Sideways. The picture has the whole height, and the rest is beside it. */
@media (width >= 600px) and (height < 500px) {
  .page .first-screen {
    height: 100svh;
    grid-template:
      "picture header" auto
      "picture intro" minmax(2.5rem, 1fr)
      "picture controls" auto / minmax(0, 1fr) clamp(19.5rem, 42vw, 24rem);
  }

  .page .first-screen > header { padding-inline: 0.75rem 0.25rem }
  .page h1 { font-size: 0.95rem }
  .page main { display: contents }
  .page .picture { grid-area: picture }
  .page .cheer { font-size: 0.9rem }

  /* Moves and Par keep their row, and what's under them scrolls if it's short of room. */
  .page .intro {
    grid-template:
      "picker score" auto
      "notice notice" minmax(0, auto)
      "brief brief" minmax(0, 1fr)
      "goals goals" minmax(0, auto) / minmax(0, 1fr) auto;
    padding: 0 0.75rem 0.25rem;
    overflow: clip;
  }

  .page .intro :is(.notices, .brief, .victory, ol) { overflow-y: auto }
  .page .notice { margin-bottom: 0.25rem; font-size: 0.8125rem; line-height: 1.3 }

  /* There's less width, so each count goes under its label. */
  .page .scoreboard dl > div { display: block }
  .page .scoreboard dt { font-size: 0.75rem; line-height: 1.1 }
  .page .scoreboard dd { font-size: 1.15rem }
  .page .scoreboard ol { column-gap: 0.4rem }
  .page .goal { gap: 0.15rem }

  /* The result needs the goals' room, and says as much. */
  .page .scoreboard:has(~ .victory) ol { display: none }

  /* The buttons share the little width that there is. */
  .page .controls { padding-inline: 0.75rem }
  .page .controls .buttons { flex: 1 }
  .page .controls button { flex: 1; min-width: 0; padding-inline: 0.25rem }
}

/* Desk. The picture is over the controls, and the rest is in a column beside them. */
@media (width >= 900px) and (height >= 500px) {
  .page {
    height: 100dvh;
    grid-template: "main header" auto "main intro" auto "main aside" minmax(0, 1fr) / minmax(0, 1fr) 23rem;
  }

  .page .first-screen { display: contents }
  .page .first-screen > header { padding-block: 0.6rem 0.4rem }
  .page .intro { display: block; padding-block: 0.25rem 0.75rem }
  .page main { grid-area: main; grid-template-rows: minmax(0, 1fr) auto }
  .page .picture .stage { width: 88% }
  .page .cheer { inset: 1.5% 0 auto; padding-block: 0.15em; border-width: 3px }
  .page aside { overflow-y: auto; padding-top: 0 }
}
