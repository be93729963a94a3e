@import "stet/look";

@palette { color: #a8202f; gray: warm }

:root {
  --night: #1d1022;
  --ink: #2c1d2b;
  --paper: #fbf3df;
  --paper-shade: #f1e4c6;
  --ivory: #fffdf6;
  --limelight: #ffe28a;
  --pale-limelight: #fff2c4;
  --rule: #dccba6;
  --faded: #6f6050;
  --graphite: #45434f;
  --gold: #f2c14e;
  --velvet: #a8202f;
  --alarm: #dc1f2e;
  --font-heading: "Iowan Old Style", "Palatino Linotype", Palatino, Georgia, serif;
  color-scheme: light;

  /* A scroll bar that came with a list of routes would move the Hint button sideways. */
  overflow-y: scroll;
}

body {
  min-height: 100dvh;
  background: radial-gradient(120% 70% at 50% 0, #3b1834, var(--night)) fixed var(--night);
  color: var(--ink);
}

h1, h2, h3 { font-family: var(--font-heading) }

.paper {
  min-width: 0;
  border-radius: 12px;
  background: var(--paper);
  color: var(--ink);
}

dialog { width: min(540px, 100vw - 24px); max-width: none; background: var(--paper); color: var(--ink) }
dialog::backdrop { background: #12081699 }
dialog > header { display: flex; align-items: center; justify-content: space-between }
dialog h2 { margin: 0; color: var(--velvet); font-size: 1.5rem; font-style: italic }

@media (prefers-reduced-motion: reduce) {
  *, ::before, ::after { animation: none !important }
}
