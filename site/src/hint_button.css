/* The button is pressed again and again, so neither its label nor the remark may move it. It keeps to
   the edge that stays still when the remark takes another line. */
.hint-slot { flex: none; align-self: start; display: flex; align-items: center; min-height: calc(var(--least-height) - 8px) }
.hint-slot button { width: 7em; padding-inline: 0; background: #fffdf6; box-shadow: 0 0 0 1px #0002 }

@media (max-width: 1050px) and (min-height: 640px) {
  .hint-slot { align-self: end }
}
