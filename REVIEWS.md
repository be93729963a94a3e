# Reviews

## 2027-01-09, at 264a634

One bug, which shows only in high contrast. No wrong answer, lost work or panic was found.

### Bug: in high contrast, a strike isn't crossed out

- **Input.** Turn on a dark high-contrast theme (here, Chromium's emulated `forced-colors: active` with
  `prefers-color-scheme: dark`). At 1280 by 800, open `?act=street-1`, turn Pencil on, pick Otto on
  beat 2, and press 2.
- **Right answer.** A 2 that's crossed out at a glance. README.md says "A strike on the chart is plainly
  crossed out, as on the pad, and still legible", and this is the ticket's case 8. The pad does cross
  it out in this mode.
- **What it did.** The circle shows a clean white 2 on a black patch, at the size of a written 2, which
  means the opposite. No line crosses the digit, and the two ends that stick out are white on pale
  yellow. Three strikes there read as a plain "1 2 3", as seen at 390 by 800 on `?act=circus-3`. In an
  unselected circle, or a light high-contrast theme, the ends can be seen, but the line still stops
  short of the digit. In ordinary colors, strikes are fine.

### For the owner to decide

Each of these was seen, and could be deliberate.

1. **A hint can ask for hundreds of routes to be tried, and show 30.** The first hint on
   `?act=circus-263` says "Try each route for the hat", over "596 routes fit the hat. Only the first 30
   are shown." Following only the hints, 33 of Big Top acts 6 to 305 needed a list of over 30. None of
   the programme's 20 acts did.
2. **A swipe to scroll the chart can overwrite a throw.** At 390 by 800 on `?act=circus-3`, write 5p in
   Ida on beat 7, and swipe 120 pixels to the right from that circle. The chart doesn't scroll, and the
   5p becomes a 2. Undo brings it back.
3. **A drag that's let go over the clues can still write a throw.** At 1060 by 800 on `?act=circus-3`,
   write 1 in Ida on beat 9, and drag from it to just inside the clues' left edge. The 1 becomes a 4, to
   a square that's scrolled out of sight. Letting go below the chart abandons a drag.
4. **Start over and then a reload lose a chart for good.** The button is beside Redo, and doesn't ask.
5. **A damaged save loses every act and star, with no notice.** With the last five characters cut from
   `progress`, the page opened blank. The text was kept under `progress.unread`, as README.md says, but
   a player has no way to get it back.
6. **A Surprise me act that's begun isn't in the programme.** Once another act has been played, only its
   address leads back to it.
7. **Undo keeps only an act's last 1,000 steps.** README.md gives no limit.

### What was tried

All of it was on the built site, in Chromium.

- About 3,800 random steps on 48 random acts of all four sizes, each played to the end by mouse and
  keys, at 1280 or 390 wide. They mixed throws, drags, notes, hints, swaps, trades, Undo, Redo, Start
  over and reloads. A separate model read the clues as English, and found one solution each time. After
  every step it agreed with the page's throws, notes, collisions, ticks, routes, hints and names.
- Two tabs on one act, a tab that was frozen, Back to a cached page after newer work, full storage
  (which gives a notice), and addresses that are odd or out of range.
- Keys while a dialog or a Swap menu is open, Enter held on Hint and on Swap, Caps Lock, shifted digits,
  a double tap on a menu's item, and a trade during the show.
- Fourteen window sizes from 320 by 256 to 1920 by 1080, where every control and clue could be reached,
  and dark mode. The slowest of 300 Big Top acts opened in under half a second.

No other browser, real phone, real high-contrast theme or screen reader was tried, and nobody listened
to the band.
