/* The button goes under the prop's portrait, where it takes no width from the heading or the clues. */
.swap { grid-area: 1 / 1 / 3; margin: 37px -5px 0 }
.swap > :global(button) { display: flex; width: 100%; min-height: 24px; height: 24px; padding: 0; background: #fffdf6; box-shadow: 0 0 0 1px #0002; font-size: 0.8rem }
.swap > :global(button) { scroll-margin-block: 10px calc(var(--covered) + 10px) }
.swap > :global(button[aria-expanded="true"]) { background: var(--ink); color: var(--paper) }

.picture { flex: none; width: 26px; height: 26px }
small { color: var(--faded); font: italic 0.82rem var(--font-heading) }
