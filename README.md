# Whatever the Audience Throws

A juggling puzzle. Ida and Otto have a row each on a chart, and every circle takes a number: how
many beats pass before that object is thrown again. Spectators toss in hats, teapots and umbrellas
at marked beats, and clues say such things as "The umbrella crossed over twice." Find the one chart
that fits, and then watch the act.

    stet run --watch    # serves it at http://127.0.0.1:8080
    stet release        # writes the site to site/dist
    sh .ci/run          # proves and tests it, which needs node and Chromium

It's written in Stet, whose pages are experimental. It has been tried only in Chromium.

## Playing

- Pick a circle and then a number, or drag from it to where the throw lands. `3` stays with the
  thrower, and `3p` is a pass. The keyboard works too, and How to play lists the keys.
- A press that's let go less than 16 pixels from where it began is a **tap**, by finger or mouse. It
  picks the circle, and writes or strikes nothing. A one-finger swipe that starts on a circle is a drag,
  since the two can't be told apart, so start a scroll on bare chart.
- A drag is abandoned by Escape, or by letting go outside the part of the chart that shows. A juggler's
  name hides what's scrolled under it.
- A **pinch** on the chart zooms the page. A second finger, wherever it lands, abandons any drag, and
  no finger begins another until all have lifted.
- **Pencil** makes the pad, the number keys and dragging take notes. A note strikes a throw out of a
  blank circle, or puts a prop in a circle or a finale square. Repeating it removes it.
- **Routes** says how many routes fit a prop, and lists the first 30. Picking one sketches it.
- **Swap**, beside a tossed prop's clues, picks which of the audience's six things is thrown instead.
- **Rehearse** performs each prop's throws as far as they're written, drops and all. It leaves out a
  throw that no prop reaches yet, though that can still collide.
- **Hint** says where to look and why. A second press fills in that throw, or erases what's wrong.
- **Undo** keeps each act's steps, throws and notes alike, until the page is reloaded or another tab
  changes that chart. **Start over** clears both, and doesn't ask.
- The **programme** has 20 acts in four sizes, and Surprise me composes more. The address names the
  act, so a friend who opens it gets the same puzzle. Progress is kept in the browser, as one
  value. If that can't be read, it's set aside under `progress.unread`, and everything starts afresh.

## The rules that it keeps

- No two objects land in one hand on the same beat. A collision can be written, but it highlights
  both throws, or the throw and the spectator's toss, and that chart can't win.
- No object vanishes. A hand that catches has to throw, and nothing may land on a rest or fly past
  the end. Every object finishes in the finale, held in a hand or balanced on a head.
- Clues are added until only one chart can be deduced, with no guessing. Any clue that the deduction
  can then do without is taken away.
- Notes never change what collides, falls, is ticked, is performed or wins. They're saved with their
  act, and mark it begun. A written throw hides its circle's strikes, which are ignored until it's
  erased. A hand takes one pencilled prop, or none if a prop enters there. A solved chart hides and
  locks its notes.
- The routes counted are exactly those that fit, each once. A route runs from the prop's entrance to
  the finale. It fits if it makes the prop's clues true, follows the written throws, uses no struck
  one, never lands on a rest, an entrance or a hand where another written throw lands, and visits
  every hand pencilled with this prop and none pencilled with another. So while the throws and notes
  are right, the true route is among them. They're ordered throw by throw: lower first, then plain
  before pass.
- Hint never calls a right note wrong, and following it solves the act. It points out a wrong throw
  first, and then the earliest wrong note. Otherwise it chooses as if there were no notes. When it
  needs routes, it opens the list of the prop with the fewest, among those whose routes force a blank
  circle's throw, and the first listed on a tie.
- Pressing Hint again and again, without moving, solves the act and loses no right throw or note. A
  click or tap leaves the button where it is, until the act is solved. The hinted circle and the open
  list are brought into view only as far as that allows. By keyboard, a hint may move the button.
- Touching the chart changes a throw or a note only by a drag with one finger or the mouse, let go on
  the part that shows.
- A swap changes no throw, and loses no note, star or step of Undo. It can be made at any time, and is
  saved with its act alone. It isn't a step of Undo, doesn't mark the act begun, outlasts Start over,
  and isn't in the address. The jugglers' own props can't be swapped.
- Every part of the page agrees on what each spectator threw, and no two props of an act share a name.
- A strike on the chart is plainly crossed out, as on the pad, and still legible, in high contrast too.
  It never looks like a written throw.

The brief left some things open, and these were our choices. Rests are printed on the chart, so
every other hand is busy. "Crossed over" means passed to the other juggler. Clues don't count the
spectator's toss as a throw. A solved chart is locked until it's undone or started over. A prop
that's dropped gets no ticks, and a collision alone gives it no crosses, since the other throw may
be the wrong one.

The ticket for the pencil left these to us, and the owner has agreed to them:

- With Pencil on, Erase clears all of a hand's notes, even the strikes that a throw hides.
- On a solved chart, Routes ignores the hidden notes, so each prop has its one true route.
- Of a wrong strike and a wrong prop in one hand, Hint takes the strike first.
- By keyboard, N switches Pencil, O pencils in the next prop, and P turns the strike just typed into
  a pass.
- A pencilled prop still shows when the throws bring the same one.
- Finale squares can be selected only while Pencil is on.
- Going to another act leaves Pencil as it is, and closes the open list. A reload turns Pencil off.

The ticket for Swap left these to us:

- **Picking what another spectator throws makes the two trade,** and the menu says so beforehand. Two
  of a kind would leave it unclear which one a clue meant. Clues and notes stay with their spectator.
- A hint, an open list of routes, its sketch and a performance all go on through a swap.
- While a Swap menu is open, the keys belong to it, and none reaches the chart.
- A swap alone doesn't make its act the one that a later visit resumes.

The ticket for Hint and touch left these to us:

- Hint's button is held still, and not just kept under the pointer. So in a short window, a list that a
  click or tap opens can be out of view, and the page can gain some blank space at its end.
- For the same reason the button has one width, and the page always has its scroll bar. Where the chart
  sticks to the bottom of the window, it's there even if the clues are short.
- The 16 pixels are the page's own, so they grow with the zoom.

## What's proved

The proofs cover the rules, and not the page that uses them. What's drawn, said, performed and saved is
only tested, and so is that the page gives each rule the right values. The proofs also take as given what
each kind of clue counts (`Kind.includes`), and which hands throw and catch (`Act.must_throw` and
`Act.must_catch`).

**Puzzles**

- **Every puzzle has exactly one chart** that obeys the rules and its clues, and only that chart counts
  as solved. Each clue is about one prop that's in the act, and no two props share a name
  (`puzzle.stet`).
- **You never have to guess.** Whichever right throws are written, some blank is forced: its circle has
  one free hand in reach, or only it can reach some hand, or all of a prop's routes share its throw
  (`puzzle.stet`). That doesn't make it easy, since a prop can have hundreds of routes to try.
- **Making a puzzle never runs out of clues or panics,** at any venue and for any seed, and it leaves no
  clue that the deduction could do without (`composer.stet`). That it finishes, without running out of
  stack or memory, is only tested.

**The chart**

- **In a chart that obeys the rules,** two props are never in one hand on the same beat, every throw
  carries a prop that entered the act, and whatever is thrown ends in the finale (`routes.stet`).
- **A throw collides exactly when** the hand that it lands in also gets another throw, or a prop that's
  entering the act. So both throws of a collision count as colliding (`chart.stet`).
- **Each prop follows the written throws,** up to the first that goes wrong. If a throw hits it as it
  enters, it goes no further. A prop is placed only in a hand that its throws lead to, and in every such
  hand while the chart can still be finished (`journeys.stet`).
- **A ticked clue is true, and a crossed one is false,** however the blanks are filled in. A clue is
  never crossed while its own prop's throws are right. It's ticked only if every throw of its prop is
  caught, and has a tick or a cross once its prop is safely in the finale. The count beside it never
  takes a dropped throw for a catch (`ticks.stet`). How early a cross appears, and which kinds of clue
  speak of a catch, are only tested.
- **The line under the chart** cheers exactly when the chart is solved. It warns of a collision or a
  fall, unless a hint has taken its place, and never warns while every throw is right
  (`commentary.stet`).

**Hints** (`hints.stet`)

- **There's a hint until the chart is solved.** A throw that it suggests is the solution's, and is forced
  for the reason that it gives. A throw that it calls wrong isn't the solution's.
- **Hint never calls a right note wrong.** Once the throws are right, it names the earliest wrong note
  that shows, and suggests no throw while there is one.
- **Following the hints solves the act,** whatever is written or pencilled, so long as asking for one
  doesn't panic or run out of memory.
- **The search for a prop to try** takes the one with the fewest routes, among those whose routes force a
  throw, and the first listed on a tie. It counts routes as if there were no notes.

The rest of Hint is only tested: which circle it points at, that it tries the simpler reasons first and
then uses that search, that right notes don't sway it, and that a second press leaves right notes alone.

**Notes and routes**

- **Taking or removing a note changes no throw.** Removing one leaves all the others, and taking one
  leaves all but those that it replaces (`pencil.stet`). Where a note may go, and that the only note
  ever replaced is another prop in the same hand, are only tested.
- **The routes found are exactly those that fit,** each once and in order. While the throws and the
  notes that show are right, the prop's true route is among them (`route_finder.stet`). Counting them,
  and cutting the list at 30, are only tested.

**Swaps**

- **A swap gives that spectator what was picked,** and changes no one else's prop except in a trade. No
  two props ever get the same name, and the jugglers keep their own (`swaps.stet`).
- **A swapped puzzle is the same puzzle.** The new prop takes over the old one's entrance and clues, and
  the solution stays the only one, with no guessing. So what's proved above holds after a swap
  (`puzzle.stet`).
- **A swap changes no throw, and loses no note.** Strikes stay as they are, and a pencilled prop becomes
  the new one (`pencil.stet`). That stars, Undo and a hint that's showing outlast a swap is only tested.

## What's only tested

- **That the sentences say what the clues mean.** `reader.stet` shares no rules with the clues or the
  solver. It reads the sentences as English, tries every route, and has to find just the puzzle's
  chart. The tests do that for the programme, for a sample of other acts, and from the page itself at
  each venue. `slow/every_act.stet` does it for all 39,996 acts, and all of them pass. It takes about
  ten minutes, so run it by hand after a change to the composer, the clues or the wording.
- **That both throws of a collision turn red,** and that a lone strike has a bold stroke.
  `test/paint.mjs` reads the pixels in Chromium.
- **That a line crosses every strike, and its number stands out,** in ordinary colors and in Chromium's
  emulated dark and light high contrast (`test/strikes.mjs`). That the numbers can be told apart was judged
  by eye. No other color on the screen is checked.
- **That Hint stays under the pointer,** and shows as much of a hint as it can. `test/hint_anywhere.mjs`
  plays drawn acts to the end in 13 windows, by mouse and by finger, at drawn spots, scrolls and zooms.
- **That only a drag changes the chart.** `test/gestures.mjs` compares drawn presses with a model, and
  `test/pinch.mjs` checks the zoom, and draws orders of several fingers. Touch is emulated in both.
- **That every part of the page agrees on what each spectator threw.** `game.stet` puts the stand-ins
  into the puzzle and the notes before any view reads them, and page tests read back each part. Swaps
  from two tabs, mixed with notes, Undo and Redo, are compared with a model over one long run.
- The Swap menu by mouse, touch and keyboard, and that it fits on a phone.
- A second search, cell by cell, finds one answer to each of 25 smaller puzzles.
- That the page lists every clue under its prop, with the right tick, cross or count, and draws each
  prop in its own hands. The words of a hint.
- **That notes change nothing that collides, falls, is ticked, is performed or wins.** Those rules are
  given only the throws, and page tests read back what they show.
- The routes are compared with those that `reader.stet` finds, on drawn throws and notes.
- The drawing of the chart, its notes and a picked route, and the pad, keys, dragging, touch, saving
  and addresses. Undo and Redo are compared with a model, over drawn turns of two tabs.
- That on a phone nothing covers a strike, and an open list shows above the chart. In a window under
  640 high and up to 1050 wide, the clues and their lists are below the chart instead.
- That a throw takes under a tenth of a second with the longest list open, which has 14,616 routes
  (`test/pause.mjs`). It takes about 20 ms on a desktop, and no real phone has been timed.
- That the props' colors are far enough apart. No screen reader has been tried, only the names.
- That the keyboard can bring every cell into view, and that the chart doesn't cover the stage.
- On stage, each prop is in the hand that the chart says, and never jumps or leaves the picture.
- The band's notes. Nobody has listened to them yet, and no person has tried how hard the puzzles
  are.

## What's checked as it runs

A saved chart is ignored unless its throws could have been written on its act, and so are its notes
unless they could have been taken there, and its swaps unless they have each of the audience's things
once. The checks of throws and swaps are proved (`chart.belongs_to` and `Swaps.of`). The check of notes
(`pencil.belong_to`) is proved to follow the pencil's own rules for where a note may go. That the page
applies all three is tested. Outside the composer, an index or a sum that isn't proved safe is checked
as it runs.

## The code

It's all in `site/src`, with the longer lemmas in `site/src/proofs`.

| Files | What they have |
|-|-|
| `act`, `chart`, `routes`, `clues`, `journeys`, `ticks` | The rules, and what becomes of each prop |
| `options`, `deduction`, `puzzle`, `hints` | The solver and its proof |
| `pencil`, `route_finder` | The player's notes, and the routes that fit them |
| `swaps` | What the audience throws in place of an act's original props |
| `props`, `venues`, `routine`, `composer`, `billing` | Making a puzzle from a seed |
| `wording`, `commentary`, `geometry`, `layout`, `choreography`, `music` | Words, positions and notes, as plain functions |
| `game`, `progress`, `sketch`, `route_picker`, `prompter`, `steady`, `keys`, `show`, `band` | The page's state |
| `app`, `board`, `cells`, `arcs`, `playhead`, `pad`, `clue_list`, `route_list`, `swap_menu`, `programme`, `help` | The chart, and what's around it |
| `stage`, `scenery`, `figures`, `prop_art` | The theatre |
| `reader` | A second solver, for the tests alone |

A saved chart or a shared address names its puzzle by a seed. A change to the composer changes those
puzzles, so it needs a new storage key in `progress.stet`. A test notices such a change, by
comparing the props, rests, charts and clues of 24 acts with `pinned_acts.txt`.

The page uses Stet's look, icons, dialogs, menus, tooltips, shortcuts and undo. It leaves out
`extra/data_table` and its grid, because the chart isn't rows of records: its cells sit on a drawing,
with arcs between them. It leaves out `extra/zoomable`, because a drag on the chart draws a throw, so
a long chart scrolls instead. It leaves out `widgets/list_keys`, because the arrows move in two
directions here, and stay with the chart while a list of routes is open. That list isn't in a
`widgets/floating` panel, because it has to stay open beside its clues while the chart is worked on.
