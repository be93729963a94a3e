.theatre { max-width: 1360px; margin: 0 auto; padding: 0 16px 14px; background: none }

/* The pencil adds a row of props to the pad, and the stage gives up that much room. */
.theatre { --prop-row: 0px }
.theatre:has(:global(.prop-row)) { --prop-row: 44px }

.marquee { display: flex; align-items: center; gap: 4px; min-height: 52px }
.marquee button { background: none; color: #f6e7c8 }
.marquee button:hover { background: #ffffff1f; color: #fff }
h1 { margin: 0 auto 0 0; color: var(--gold); font-size: 1.45rem; font-style: italic; line-height: 1.1 }

main { display: grid; grid-template: "stage playbill" auto "desk playbill" 1fr / minmax(0, 1fr) 372px; gap: 12px }
.desk { grid-area: desk; align-self: start; overflow: hidden }
.playbill { grid-area: playbill; display: flex; flex-direction: column; gap: 4px; padding: 10px }
aside { margin-top: auto; padding: 14px 14px 8px; border-radius: 8px; background: var(--paper-shade) }

hgroup { margin: 0 8px 6px; padding-bottom: 6px; border-bottom: 3px double #cfae5f; text-align: center }
hgroup p { margin: 0; color: var(--faded); font-size: 0.72rem; letter-spacing: 0.12em; text-transform: uppercase }
h2 { margin: 0; color: var(--velvet); font-size: 1.45rem; font-style: italic }

/* The chart stays in view beside a list of routes that's far down the page. */
@media (min-width: 1051px) {
  .desk { position: sticky; top: 8px }
}

@media (max-width: 1050px) {
  main { grid-template: "stage" "desk" "playbill" / minmax(0, 1fr) }
}

/* With no room beside it, the chart stays at the bottom while the clues scroll by above it. It's there
   even at the end of the page, or if the clues are short, so that a list that opens never moves it. */
@media (max-width: 1050px) and (min-height: 640px) {
  .theatre { display: flex; flex-direction: column; min-height: 100dvh; padding-bottom: 0 }
  main { flex: 1; display: flex; flex-direction: column }
  .playbill { flex: 1 }
  .desk { position: sticky; bottom: 0; order: 1; width: 100%; box-shadow: 0 -4px 14px #0005 }

  /* This lets the last prop's routes scroll far enough to grow, and to clear the pencil's row. */
  .playbill:has(:global(.routes)) { padding-bottom: 190px }
}

@media (max-width: 600px) {
  .theatre { padding-inline: 6px }
  h1 { padding-left: 4px; font-size: 1.1rem }
  main { gap: 8px }
  .marquee { gap: 0 }
  .marquee button { padding-inline: 9px }
  h2 { font-size: 1.2rem }
}
