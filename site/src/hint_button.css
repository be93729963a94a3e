/* The button is pressed again and again, so neither its label nor the remark may move it. */
.hint-slot { flex: none; align-self: var(--still-edge); display: flex; align-items: center; min-height: calc(var(--commentary-height) - 8px) }
.hint-slot button { width: 7em; padding-inline: 0; background: var(--ivory); box-shadow: 0 0 0 1px #0002 }
