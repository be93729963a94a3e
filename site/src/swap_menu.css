/* The button goes under the prop's portrait, where it takes no width from the heading or the clues. */
.swap { grid-area: 1 / 1 / 3; margin: 37px -5px 0 }
.swap > :global(button) { display: flex; width: 100%; padding: 0 }

.picture { flex: none; width: 26px; height: 26px }
small { color: var(--faded); font: italic 0.82rem var(--font-heading) }
