.commentary {
  display: flex;
  align-items: center;
  gap: 10px;
  min-height: 42px;
  padding: 3px 14px;
  border-block: 1px solid var(--rule);
  background: var(--paper-shade);
}

.commentary button { flex: none; background: #fffdf6; box-shadow: 0 0 0 1px #0002 }
.remark { flex: 1; margin: 0; line-height: 1.3 }
.hint-remark { background: #d8e8f8; color: #153f6e; font-weight: 600 }
.trouble-remark { background: #fcdcd4; color: #8f1420; font-weight: 600 }
.triumph-remark { background: #dcedc4; color: #25500f; font-weight: 600 }

.pad { display: flex; flex-wrap: wrap; align-items: center; justify-content: space-between; gap: 8px 16px; padding: 10px 14px }
.numbers { display: flex; flex-wrap: wrap; gap: 6px 16px }
.number-row { display: flex; align-items: center; gap: 4px }
.number-row span { margin-right: 4px; color: var(--faded); font: italic 0.95rem var(--font-heading) }

.number-row button {
  width: 40px;
  height: 40px;
  padding: 0;
  border: 1.5px solid #a8977c;
  border-radius: 50%;
  background: #fffdf6;
  color: var(--ink);
  font: 700 1.1rem var(--font-heading);
}

.number-row button:hover { background: #ffe28a }
.number-row button[aria-pressed="true"] { border-color: var(--ink); background: var(--ink); color: var(--paper) }
.curtain-call { flex: 1; display: flex; align-items: center; justify-content: space-between; gap: 8px; min-height: 40px }
.curtain-call p { margin: 0; color: var(--faded); font: italic 1rem/1.2 var(--font-heading) }
.curtain-call button { flex: none }
.tools { display: flex; gap: 2px }

@media (max-width: 760px) {
  .commentary { min-height: 54px; padding-inline: 10px; font-size: 0.82rem }
  .pad { flex-wrap: nowrap; gap: 4px; padding: 8px }
  .numbers { flex-direction: column }
  .number-row span { width: 40px; margin: 0; font-size: 0.85rem }
  .tools { display: grid; grid-template-columns: auto auto; gap: 6px 0 }
  .curtain-call { flex-direction: column-reverse; justify-content: center; height: 86px }
}

@media (max-width: 380px) {
  .number-row span { display: none }
}
