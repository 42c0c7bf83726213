.maker { width: min(30rem, 100vw - 1rem); max-width: none; max-height: none; padding: 0 }

/* Only the fields scroll, so the buttons and the reason for a refusal are always in view. */
form {
  display: grid;
  grid-template: "heading" auto "preview" 28% "fields" minmax(0, 1fr) "footer" auto / minmax(0, 1fr);
  gap: 0.5rem;
  height: min(46rem, 100dvh - 1.5rem);
  max-width: none;
  margin: 0;
  padding: 0.75rem 0.5rem;
}

h2 { grid-area: heading; margin: 0 0.25rem }
.preview { grid-area: preview; margin: 0 0.25rem; overflow: clip; border-radius: var(--radius) }

.fields {
  grid-area: fields;
  display: grid;
  grid-template-columns: repeat(2, minmax(0, 1fr));
  align-content: start;
  gap: 0.5rem;
  padding: 0.25rem;
  overflow-y: auto;
}

label { gap: 0.15rem; margin: 0 }
select, input { width: 100%; min-width: 0 }
.title, .place { grid-column: 1 / -1 }
footer { grid-area: footer; flex-wrap: wrap; margin: 0 0.25rem }
footer p { flex-basis: 100%; margin: 0; padding: 0.4rem 0.75rem; border-radius: var(--radius); background: #8f1420 }

/* The maker is a dialog over any of the page's layouts, and goes by the room that its fields need. */
@media (width >= 700px) {
  .maker { width: min(62rem, 100vw - 2rem) }

  form {
    grid-template: "heading heading" auto "preview fields" minmax(0, 1fr) "footer footer" auto / minmax(0, 1fr) 23rem;
    padding: 1rem;
  }
}
