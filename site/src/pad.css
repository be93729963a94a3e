.remark {
  display: grid;
  place-items: center;
  min-height: 38px;
  margin: 0;
  padding: 4px 16px;
  border-block: 1px solid var(--rule);
  background: var(--paper-shade);
  line-height: 1.3;
  text-align: center;
}

.trouble-remark { background: #fcdcd4; color: #8f1420; font-weight: 600 }
.triumph-remark { background: #dcedc4; color: #25500f; font-weight: 600 }

.pad { display: flex; flex-wrap: wrap; align-items: center; justify-content: space-between; gap: 8px 16px; padding: 10px 14px }
.numbers { display: flex; flex-wrap: wrap; gap: 6px 16px }
.number-row { display: flex; align-items: center; gap: 4px }
.number-row span { margin-right: 4px; color: var(--faded); font: italic 0.95rem var(--font-heading) }

.number-row button {
  width: 40px;
  height: 40px;
  padding: 0;
  border: 1.5px solid #a8977c;
  border-radius: 50%;
  background: #fffdf6;
  color: var(--ink);
  font: 700 1.1rem var(--font-heading);
}

.number-row button:hover { background: #ffe28a }
.number-row button[aria-pressed="true"] { border-color: var(--ink); background: var(--ink); color: var(--paper) }
.next { height: 40px }
.tools { display: flex; gap: 2px }

@media (max-width: 600px) {
  .remark { min-height: 50px; font-size: 0.9rem }
  .pad, .numbers { flex-direction: column; align-items: center }
  .number-row { gap: 8px }
  .number-row span { width: 42px }
  .number-row button { width: 44px; height: 44px }
}
