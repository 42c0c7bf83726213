.roster { flex: none; font-size: 0.875rem }
.roster :global(:is(th, td)) { height: auto; padding: 0.2rem 0.1rem }
.roster :global(th button) { gap: 0; margin: 0; padding: 0; font-size: 0.75rem }
.roster :global(tr:has([aria-pressed="true"])) { --row-background: #57401f }
.roster :global(tr:has(.in-trouble)) { --row-background: #8f1420 }
.member { display: flex; align-items: center; gap: 0.4rem; background: none; color: inherit }
.swatch { width: 0.75rem; height: 0.75rem; border: 1px solid #fff8; border-radius: 50% }
.straining { color: #ffa53d; font-weight: 700 }
