.opener { grid-area: 1 / 3; align-self: start; margin-block: -3px; padding: 0 8px }

.routes {
  --tallest: min(154px, 100dvh - var(--covered) - 70px);
  grid-column: 1 / -1;
  margin-top: 4px;
  padding: 6px 4px 4px;
  border-left: 3px solid var(--prop);
  border-radius: 6px;
  background: var(--paper-shade);
  outline: none;
}

/* Opening a list scrolls to its count, and leaves room below that for the list to grow. */
p { scroll-margin-block: 16px calc(var(--covered) + var(--tallest) + 14px); margin: 0 4px; font-size: 0.8rem; font-weight: 600 }

/* Half a row shows at the bottom of a long list, so that it's seen to scroll. */
.choices { display: flex; flex-wrap: wrap; gap: 4px; max-height: var(--tallest); overflow-y: auto; padding: 4px }
.choices:empty { padding-block: 0 }

.choices button {
  min-width: 40px;
  min-height: 30px;
  padding: 0 7px;
  border: 1px solid #a8977c;
  border-radius: 15px;
  background: var(--ivory);
  color: var(--ink);
  font: 700 0.9rem var(--font-heading);
  word-spacing: 0.08em;
}

.choices button:hover { background: var(--limelight) }
.choices button[aria-pressed="true"] { border-color: var(--ink); background: var(--ink); color: var(--paper) }
