/* How the stage, the desk and the clues share the window. The other sheets take their heights from here. */

/* 1. The desk holds the beat numbers, the chart, the commentary, the pencil's row of props and the pad. */

.theatre {
  --usual-chart-height: 264px;
  --short-chart-height: 220px;
  --chart-height: var(--usual-chart-height);

  /* This one is measured, and follows from the type and padding in board.css. */
  --beats-height: 45px;

  /* These two are least heights, since a remark or the pad can wrap. */
  --commentary-height: 42px;
  --pad-height: calc(var(--keys-height) + 2 * var(--pad-padding));

  --key-size: 40px;
  --key-row-gap: 6px;
  --keys-height: var(--key-size);
  --pad-padding: 10px;
  --prop-row-height: 44px;
  --around-chart: calc(var(--beats-height) + var(--commentary-height) + var(--pad-height));
}

@media (min-height: 960px) and (min-width: 1051px) {
  .theatre { --chart-height: 320px }
}

@media (max-height: 740px) {
  .theatre { --chart-height: var(--short-chart-height) }
}

/* The pad's keys take two rows. */
@media (max-width: 860px) {
  .theatre { --commentary-height: 54px; --keys-height: calc(2 * var(--key-size) + var(--key-row-gap)); --pad-padding: 8px }
}

@media (max-width: 600px) {
  .theatre { --chart-height: 204px; --beats-height: 26px }
}

/* 2. In a wide window the clues are beside the stage and the desk, and otherwise they're below them. */

.theatre {
  --marquee-height: 52px;
  --pencil-room: 0px;

  /* A stage that's fitted to the window gets this, less a chart's height and a few pixels for gaps. */
  --stage-and-chart: calc(100dvh - var(--marquee-height) - var(--around-chart) - var(--pencil-room));
  --stage-height: clamp(190px, var(--stage-and-chart) - var(--usual-chart-height) - 29px, 460px);

  /* How far up from the bottom of the window the desk can cover the clues. */
  --covered: 0px;

  /* The edge of the commentary that stays still when a remark takes another line. */
  --still-edge: start;

  max-width: 1360px;
  margin: 0 auto;
  padding: 0 16px 14px;
  background: none;
}

.theatre:has(:global(.prop-row)) { --pencil-room: var(--prop-row-height) }

main { display: grid; grid-template: "stage playbill" auto "desk playbill" 1fr / minmax(0, 1fr) 372px; gap: 12px }
.desk { grid-area: desk; align-self: start; overflow: hidden }
.playbill { grid-area: playbill; display: flex; flex-direction: column; gap: 4px; padding: 10px }

/* The chart stays in view beside a list of routes that's far down the page. */
@media (min-width: 1051px) {
  .desk { position: sticky; top: 8px }
}

@media (max-width: 1050px) {
  .theatre { --stage-height: 260px }
  main { grid-template: "stage" "desk" "playbill" / minmax(0, 1fr) }
}

@media (max-width: 600px) {
  .theatre { --stage-height: 190px; padding-inline: 6px }
  main { gap: 8px }
}

/* 3. If a narrow window is tall enough, the desk sticks to the bottom while the clues scroll by above it.
   It's there even at the end of the page, or if the clues are short, so a list that opens never moves it.

   The stage takes only the room above the desk. What's covered is the desk with the pencil's row, whether
   or not that shows, and a few pixels to spare. */

@media (max-width: 1050px) and (min-height: 640px) {
  .theatre {
    --covered-around-chart: calc(var(--around-chart) + var(--prop-row-height));
    --covered: calc(var(--covered-around-chart) + var(--usual-chart-height) + 5px);
    --still-edge: end;
    display: flex;
    flex-direction: column;
    min-height: 100dvh;
    padding-bottom: 0;
  }

  main { flex: 1; display: flex; flex-direction: column }
  .playbill { flex: 1 }
  .desk { position: sticky; bottom: 0; order: 1; width: 100%; box-shadow: 0 -4px 14px #0005 }

  /* This lets the last prop's routes scroll far enough to grow, and to clear the pencil's row. */
  .playbill:has(:global(.routes)) { padding-bottom: 190px }

  @media (min-width: 861px) {
    .theatre { --stage-height: min(260px, var(--stage-and-chart) - var(--short-chart-height) - 11px) }
  }

  @media (max-width: 860px) {
    .theatre { --covered: calc(var(--covered-around-chart) + var(--chart-height) + 11px) }
  }

  @media (min-width: 601px) and (max-width: 860px) {
    .theatre { --stage-height: clamp(160px - var(--pencil-room), var(--stage-and-chart) - var(--usual-chart-height) - 8px, 260px) }
  }

  @media (max-width: 600px) {
    .theatre {
      --covered: calc(var(--covered-around-chart) + var(--chart-height) + 5px);
      --stage-height: min(190px, var(--stage-and-chart) - var(--chart-height) - 12px);
    }
  }
}

/* 4. The marquee, and the playbill's title and rules. */

.marquee { display: flex; align-items: center; gap: 4px; min-height: var(--marquee-height) }
.marquee button { background: none; color: #f6e7c8 }
.marquee button:hover { background: #ffffff1f; color: #fff }
h1 { margin: 0 auto 0 0; color: var(--gold); font-size: 1.45rem; font-style: italic; line-height: 1.1 }

hgroup { margin: 0 8px 6px; padding-bottom: 6px; border-bottom: 3px double #cfae5f; text-align: center }
hgroup p { margin: 0; color: var(--faded); font-size: 0.72rem; letter-spacing: 0.12em; text-transform: uppercase }
h2 { margin: 0; color: var(--velvet); font-size: 1.45rem; font-style: italic }
aside { margin-top: auto; padding: 14px 14px 8px; border-radius: 8px; background: var(--paper-shade) }

@media (max-width: 600px) {
  h1 { padding-left: 4px; font-size: 1.1rem }
  .marquee { gap: 0 }
  .marquee button { padding-inline: 9px }
  h2 { font-size: 1.2rem }
}
