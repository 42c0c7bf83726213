.help { width: min(40rem, 100vw - 2rem); max-width: none }
h2 { outline: none }
ul { padding-inline-start: 1.2rem }
li + li { margin-top: 0.4rem }
.keys { display: grid; grid-template-columns: 1fr 1fr; column-gap: 2rem }
b { color: var(--marigold) }
.legend { display: flex; align-items: center; gap: 0.8rem; margin-top: auto }
.legend svg { flex: none; width: 4.2rem }
.legend p { margin: 0; font-size: 0.8rem }

@media (hover: none) {
  .keys { display: none }
}
