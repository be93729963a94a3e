.props { display: grid; grid-template-columns: repeat(auto-fill, minmax(min(300px, 100%), 1fr)); gap: 2px }

article {
  display: grid;
  grid-template: auto 1fr / 36px 1fr auto;
  column-gap: 10px;
  padding: 6px 8px;
  border-radius: 8px;
  transition: background 0.15s;
}

/* The prop that's in the selected cell. */
.in-hand { background: var(--ivory); box-shadow: inset 0 0 0 1.5px var(--prop) }

.portrait { grid-area: 1 / 1 / 3; width: 36px; height: 36px }
h3 { margin: 0; font: 700 1rem/1.3 var(--font-heading) }
h3 small { color: var(--faded); font: italic 0.82rem var(--font-heading) }
ul { grid-column: 2 / -1; margin: 0; padding: 0; list-style: none }
li { display: flex; align-items: start; gap: 5px; margin: 0; padding: 1px 0; font-size: 0.9rem; line-height: 1.35 }

/* Routes and Swap. When Tab comes to one, the page scrolls it clear of the desk. */
article :global(.prop-button) {
  min-height: 24px;
  height: 24px;
  background: var(--ivory);
  box-shadow: 0 0 0 1px #0002;
  font-size: 0.8rem;
  scroll-margin-block: 10px calc(var(--covered) + 10px);
}

article :global(.prop-button[aria-expanded="true"]) { background: var(--ink); color: var(--paper) }

.sentence { text-wrap: pretty }
.mark { flex: none; display: grid; place-items: center; height: 1.35em; color: #9b8b74 }
.kept { color: #49603a }
.kept .mark { color: #2f7d1e }
.broken, .broken .mark { color: #b31220 }
.broken .sentence { font-weight: 600 }

.tally {
  margin-left: auto;
  padding: 1px 6px;
  border-radius: 9px;
  background: var(--paper-shade);
  color: inherit;
  font-size: 0.75rem;
  white-space: nowrap;
}
