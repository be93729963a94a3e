.pad { display: flex; flex-wrap: wrap; align-items: center; justify-content: space-between; gap: 8px 16px; padding: var(--pad-padding) 14px }
.numbers { display: flex; flex-wrap: wrap; gap: var(--key-row-gap) 16px }
.number-row { display: flex; align-items: center; gap: 4px }
.number-row span, .prop-row span { margin-right: 4px; color: var(--faded); font: italic 0.95rem var(--font-heading) }

.number-row button {
  width: var(--key-size);
  height: var(--key-size);
  padding: 0;
  border: 1.5px solid #a8977c;
  border-radius: 50%;
  background: var(--ivory);
  color: var(--ink);
  font: 700 1.1rem var(--font-heading);
}

.number-row button:hover { background: var(--limelight) }
.pad:not(.pencilling) .number-row [aria-pressed="true"] { border-color: var(--ink); background: var(--ink); color: var(--paper) }
.pencilling .number-row button { border-color: var(--graphite); border-style: dashed; color: var(--graphite) }

.number-row button.struck {
  background:
    linear-gradient(to bottom right, transparent 48%, var(--graphite) 49% 51%, transparent 52%)
    var(--paper-shade);
  color: var(--faded);
}

.prop-row { display: flex; align-items: end; gap: 4px; height: var(--prop-row-height); padding-inline: 14px }
.prop-row span { align-self: center; padding-top: 6px }

.prop-row button {
  flex: 0 1 40px;
  min-width: 0;
  height: 38px;
  padding: 4px;
  border: 1.5px dashed var(--graphite);
  border-radius: 6px;
  background: var(--ivory);
}

.prop-row button:hover { background: var(--limelight) }
.prop-row button[aria-pressed="true"] { border: 2.5px solid var(--ink); padding: 3px; background: var(--limelight) }
.curtain-call { flex: 1; display: flex; align-items: center; justify-content: space-between; gap: 8px; min-height: var(--keys-height) }
.curtain-call p { margin: 0; color: var(--faded); font: italic 1rem/1.2 var(--font-heading) }
.curtain-call button { flex: none }
.tools { display: flex; gap: 2px }
.pencil-switch { display: flex; align-items: center; gap: 6px; margin-right: 6px; font-size: 0.9rem; font-weight: 600; cursor: pointer }

@media (max-width: 860px) {
  .pad { flex-wrap: nowrap; gap: 4px; padding-inline: 8px }
  .numbers { flex-flow: column nowrap; min-width: 0 }
  .number-row button { flex: 0 1 var(--key-size); min-width: 0 }
  .prop-row { padding-inline: 8px }
  .number-row span, .prop-row span { flex: none; width: 40px; margin: 0; font-size: 0.85rem }
  .tools { display: grid; grid-template-columns: repeat(3, minmax(32px, 40px)); flex: 0 1000 auto; min-width: 96px; gap: var(--key-row-gap) 0 }
  .tools button { width: 100%; min-width: 0 }
  .pencil-switch { grid-column: span 2; flex-direction: column; justify-content: center; gap: 2px; margin: 0; font-size: 0.8rem; line-height: 1 }
  .curtain-call { flex-direction: column-reverse; justify-content: center; height: var(--keys-height) }
}

@media (max-width: 380px) {
  .number-row span, .prop-row span { display: none }
}

/* High contrast drops the background that draws the stroke. */
@media (forced-colors: active) {
  .struck { text-decoration: line-through }
}
