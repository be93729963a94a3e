ol { margin: 0; padding-left: 1.4em; font-size: 0.9rem; line-height: 1.4 }
li { margin: 0 0 6px }
li::marker { color: var(--velvet); font: italic 700 1rem var(--font-heading) }
h3 { margin: 12px 0 2px; font-size: 1.05rem }
p { margin: 0 0 8px; font-size: 0.9rem; line-height: 1.4 }
