section { padding: 12px 0; border-top: 1px solid var(--rule) }
h3 { margin: 0; font-size: 1.15rem }
p { margin: 0 0 8px; color: var(--faded); font-size: 0.88rem }
.tickets { display: flex; flex-wrap: wrap; align-items: center; gap: 8px }

/* A ticket has a notch bitten out of each side. */
.ticket {
  --notch: transparent 5px, var(--stub) 5.5px;
  --stub: #ead9b2;
  display: flex;
  align-items: center;
  justify-content: center;
  gap: 3px;
  width: 54px;
  height: 42px;
  border-radius: 4px;
  background:
    radial-gradient(circle at 0 50%, var(--notch)) left / 51% 100% no-repeat,
    radial-gradient(circle at 100% 50%, var(--notch)) right / 51% 100% no-repeat;
  font: 700 1.15rem var(--font-heading);
  cursor: pointer;
}

.ticket:hover { --stub: var(--gold) }
.ticket[aria-current="true"] { outline: 2px solid var(--ink); outline-offset: 2px }
.ticket :global(svg) { width: 14px; height: 14px }
.solved { --stub: var(--velvet); color: #ffe9a8 }
.solved:hover { --stub: #c92c3d }
.solved :global(svg) { fill: currentColor }
