.playhead, .rider { position: absolute; pointer-events: none }
.playhead { inset-block: 0; width: 3px; translate: -50%; background: #e0a51bb0; box-shadow: 0 0 14px 5px #f2c14e80 }
.rider { width: 34px; height: 34px; translate: -50% -50%; filter: drop-shadow(0 0 3px var(--paper)) }
