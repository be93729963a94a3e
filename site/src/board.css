.scroller { overflow: auto hidden; overscroll-behavior-x: contain; scroll-padding-inline: 90px 60px }

.sheet {
  display: grid;
  grid-template: ". beats" auto "names board" var(--chart-height) / 48px 1fr;
  min-width: calc(var(--columns) * 50px + 56px);
  max-width: calc(var(--columns) * 116px + 56px);
  margin: 0 auto;
  padding: 8px 8px 0 0;
  user-select: none;
}

/* The names stay in view while a long chart scrolls under them. */
.names { grid-area: names; position: sticky; left: 0; z-index: 3; pointer-events: none }

.names b {
  position: absolute;
  width: 40px;
  padding: 14px 0 14px 4px;
  translate: 0 -50%;
  background: var(--paper);
  font: italic 700 1rem var(--font-heading);
  text-align: center;
}

.name-ida { top: 32%; color: var(--velvet) }
.name-otto { top: 68%; color: #1f6274 }

/* If this row's height changes, or the padding above it, so must --beats-height in app.css. */
.beats { grid-area: beats; display: flex; border-bottom: 1px solid var(--rule) }
.beats span { flex: 1 1 0; min-width: 0; padding-bottom: 3px; text-align: center; line-height: 1.1 }
.beats b { display: block; font: 700 0.95rem var(--font-heading) }
.beats small { color: var(--faded); font-size: 0.68rem }

.board { grid-area: board; position: relative }

.finale { position: absolute; inset-block: 0; right: 0; border-left: 3px double #cfae5f; background: #f2c14e26 }

.finale span {
  position: absolute;
  top: 5px;
  right: 8px;
  color: #7d5f14;
  font: italic 700 0.8rem var(--font-heading);
}

@media (max-width: 600px) {
  .sheet { padding-top: 4px }
  .beats b { display: inline; margin-right: 3px }
}
