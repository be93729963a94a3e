.cell { position: absolute; width: 42px; height: 42px; translate: -50% -50% }

.hand, .keeper, .rest { display: grid; place-items: center; width: 100%; height: 100%; padding: 0 }

.hand, .keeper { border: 2.5px solid var(--prop); background: #fffdf6 }
.hand { border-radius: 50%; color: var(--ink); font: 700 1.2rem/1 var(--font-heading); cursor: pointer }
.keeper { padding: 3px; border-radius: 10px }

/* A hand that nothing has been thrown to yet. */
.waiting .hand, .waiting .keeper { border-style: dashed; border-width: 2px }

.rest { color: #8b7b66; font: italic 0.8rem var(--font-heading); text-shadow: 0 0 4px var(--paper) }

.carried {
  position: absolute;
  top: -11px;
  left: -12px;
  width: 26px;
  height: 26px;
  filter: drop-shadow(0 0 2px var(--paper));
  pointer-events: none;
}

.carried.otto { top: auto; bottom: -11px }
