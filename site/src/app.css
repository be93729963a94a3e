.theatre { max-width: 1360px; margin: 0 auto; padding: 0 16px 16px }
.marquee { display: flex; align-items: center; gap: 16px; min-height: 56px }
h1 { margin: 0; color: var(--gold); font-size: 1.45rem; font-style: italic }

main { display: grid; grid-template: "desk playbill" / minmax(0, 1fr) 372px; gap: 12px }
.desk { grid-area: desk; overflow: hidden }
.playbill { grid-area: playbill; padding: 10px }

@media (max-width: 1050px) {
  main { grid-template: "desk" "playbill" / minmax(0, 1fr) }
}
