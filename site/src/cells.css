.cell { position: absolute; width: 42px; height: 42px; translate: -50% -50% }

.hand, .keeper, .rest { display: grid; place-items: center; width: 100%; height: 100%; padding: 0 }

.hand, .keeper { border: 2.5px solid var(--prop); background: var(--ivory) }
.hand { border-radius: 50%; color: var(--ink); font: 700 1.2rem/1 var(--font-heading); cursor: pointer; touch-action: pinch-zoom }
.keeper { padding: 3px; border-radius: 10px }

/* A hand that nothing has been thrown to yet. */
.waiting .hand, .waiting .keeper { border-style: dashed; border-width: 2px }

.rest { border-radius: 50%; color: #7d6d59; font: italic 0.8rem var(--font-heading); text-shadow: 0 0 4px var(--paper) }

.carried {
  position: absolute;
  top: -11px;
  left: -12px;
  width: 26px;
  height: 26px;
  filter: drop-shadow(0 0 2px var(--paper));
  pointer-events: none;
}

.carried.otto { top: auto; bottom: -11px }

/* A pencilled prop is on a slip of paper between the rows, clear of the one that the throws bring. */
.pencilled {
  position: absolute;
  right: -6px;
  bottom: -16px;
  width: 26px;
  height: 26px;
  padding: 1px;
  border: 1px dashed var(--graphite);
  border-radius: 4px;
  background: #fff;
  pointer-events: none;
}

.pencilled.otto { top: -16px; bottom: auto }

.aimed-at > :first-child { scale: 1.14; background: var(--pale-limelight) }
button.keeper { cursor: pointer }
.hand:hover, button.keeper:hover { background: var(--pale-limelight) }
.hand[aria-current="true"], button.keeper[aria-current="true"] { background: var(--limelight); box-shadow: 0 0 0 2px var(--paper), 0 0 0 5px var(--ink) }
[aria-current="true"]:focus-visible { outline: none }
.hand.collides { border-color: var(--alarm); background: var(--alarm); color: #fff }
.hand.falls { border-color: var(--alarm); color: var(--alarm) }

/* A burst behind the hand where two things meet. */
.crowded::before {
  content: "";
  position: absolute;
  inset: -14px;
  z-index: -1;
  background: #ff9d2e;
  clip-path: polygon(
    50% 0, 59% 20%, 77% 7%, 76% 29%, 98% 29%, 83% 46%, 100% 61%, 79% 65%, 84% 88%, 63% 78%,
    52% 100%, 42% 79%, 21% 91%, 23% 69%, 1% 66%, 17% 49%, 2% 31%, 24% 30%, 23% 7%, 42% 20%
  );
  animation: burst 0.25s ease-out;
}

@keyframes burst {
  from { scale: 0.3 }
}

.hinted::after {
  content: "";
  position: absolute;
  inset: -10px;
  border: 3px solid #2f7fd6;
  border-radius: 50%;
  animation: beckon 0.6s ease-in-out 6 alternate;
  pointer-events: none;
}

@keyframes beckon {
  to { scale: 1.18 }
}

/* The rest is for strikes. Each number is on a patch of its circle's color, which hides the border where
   they spill over. */
.strikes {
  --fill: var(--ivory);
  position: absolute;
  inset: 0 -2px;
  display: flex;
  flex-wrap: wrap;
  place-content: center;
  gap: 0 3.5px;
  color: var(--ink);
  font: 700 12px/12px var(--font-heading);
  pointer-events: none;
}

.hand:hover + .strikes, .aimed-at .strikes { --fill: var(--pale-limelight) }
.hand[aria-current="true"] + .strikes { --fill: var(--limelight) }
.strikes s { position: relative; isolation: isolate; background: var(--fill); box-shadow: 0 0 0 1px var(--fill); text-decoration: none }

/* Fewer strikes are larger, and a circle with many grows. */
.strikes:not(.many) { --reach: 10px; --weight: 0.9; column-gap: 5px; font-size: 14px; line-height: 13px }
.strikes s:only-child { --reach: 15px; --weight: 1.1; font-size: 19px; line-height: 15px }
.hand:has(+ .strikes.many) { scale: 1.17 }

/* The stroke runs well past the number, and behind it, to keep it legible. It slopes down, since a
   rising one hides in the spine of a 2. */
.strikes s::after {
  content: "";
  position: absolute;
  inset: 50% calc(50% - var(--reach, 8px)) auto;
  z-index: -1;
  border-top: 2px solid #cf4520;
  translate: 0 -50%;
  rotate: 40deg;
  scale: 1 var(--weight, 0.7);
}

/* The strikes and the two kinds of prop make room for each other. */
.strikes ~ .carried { --away: 13px; translate: 0 calc(-1 * var(--away)) }
.strikes ~ .carried.otto { translate: 0 var(--away) }
.strikes.many ~ .carried { --away: 19px }
.strikes:has(~ .pencilled.ida) { inset-block: -4px 10px }
.strikes:has(~ .pencilled.otto) { inset-block: 10px -4px }

/* High contrast would put a patch behind each strike's number, over its stroke. The look leaves the
   picked circle its ordinary colors, so its strikes keep theirs. The stroke goes in front of all but the
   smallest numbers. */
@media (forced-colors: active) {
  .strikes { forced-color-adjust: none }
  .hand:not([aria-current="true"]) + .strikes { --fill: ButtonFace; color: ButtonText }
  .strikes:not(.many) s::after { z-index: 1 }
}
