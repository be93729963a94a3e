# Whatever the Audience Throws

This is a juggling puzzle on a web page. Ida and Otto have a row each on a chart, and every circle takes
a number, which says how many beats pass before that object is thrown again. A `3` stays with the
thrower, and a `3p` is a pass to the other juggler. Spectators toss in hats, teapots and umbrellas at
marked beats, and clues say such things as "The umbrella crossed over twice." You find the one chart
that fits, and then watch the act.

## Start it, and solve the first act

The page is written in Stet, whose pages are experimental, and it has been tried only in Chromium.

    stet run --watch    # This serves it at http://127.0.0.1:8080.
    stet release        # This writes the site to site/dist.
    sh .ci/run          # This proves and tests it, which needs node and Chromium.

Open http://127.0.0.1:8080/?act=street-1. Ida starts with a ring and Otto with a club, and a teapot is
tossed to Otto on beat 3. To write each throw, click its circle, and then its number under the chart.

1. A clue says that Ida threw the teapot once, and her only circle after the toss is on beat 4. So write
   **1p** in Otto on beat 3.
2. The club never flew higher than 2, so it goes first to Otto on beat 2 or to Ida on beat 3, and the ring
   takes the other hand. From Otto on beat 2, the club would then have no free hand in reach. So write
   **2p** in Otto on beat 1, and **1p** in Ida on beat 1.
3. The club was with Ida in the finale, so write **2** in Ida on beat 3.
4. The ring has one free hand left in reach, so write **3** in Otto on beat 2.
5. The teapot takes the last square, so write **2** in Ida on beat 4. The page says "Bravo!"

| Beat | 1 | 2 | 3 | 4 | 5 (finale) | 6 (finale) |
|-|-|-|-|-|-|-|
| Ida | 1p | rest | 2 | 2 | club | teapot |
| Otto | 2p | 3 | 1p | rest | ring | rest |

## The rules

### The chart and its clues

- No two objects land in one hand on the same beat. A collision can be written, but it highlights both
  throws, or the throw and the spectator's toss, and that chart can't win.
- No object vanishes. A hand that catches has to throw, and nothing may land on a rest or fly past the
  end. Every object finishes in the finale, held in a hand or balanced on a head.
- Rests are printed on the chart, so every other hand is busy.
- Clues are added until only one chart can be deduced, with no guessing. Any clue that the deduction can
  then do without is taken away.
- "Crossed over" means passed to the other juggler. Clues don't count the spectator's toss as a throw.
- A prop that's dropped gets no ticks. A collision alone gives it no crosses, since the other throw may
  be the wrong one.
- A solved chart is locked until it's undone or started over.
- **Rehearse** performs each prop's throws as far as they're written, drops and all. It leaves out a throw
  that no prop reaches yet, though that can still collide.

### Writing a throw

- You pick a circle and then a number, or drag from the circle to where the throw lands. The keyboard
  works too, and How to play lists the keys.
- Touching the chart changes a throw or a note only by a drag, with one finger or the mouse's left button.
- A drag is abandoned by Escape, or by letting go outside the part of the chart that shows. A juggler's
  name hides what's scrolled under it.
- A press that's let go less than 16 pixels from where it began is a tap, by finger or mouse, and only
  picks the circle. Those pixels are the page's own, so they grow with the zoom.
- A one-finger swipe that starts on a circle is a drag, since the two can't be told apart. So start a
  scroll on bare chart.
- A pinch on the chart zooms the page. A second finger, wherever it lands, abandons any drag, and no
  finger begins another until all have lifted.

### Pencil

- **Pencil** makes the pad, the number keys and dragging take notes. A note strikes a throw out of a blank
  circle, or puts a prop in a circle or a finale square. Repeating a note removes it.
- A hand takes one pencilled prop, or none if a prop enters there. A pencilled prop still shows when the
  throws bring the same one.
- Notes never change what collides, falls, is ticked, is performed or wins. A solved chart hides and locks
  its notes.
- A written throw hides its circle's strikes, which are ignored until it's erased. With Pencil on, Erase
  clears all of a hand's notes, even the strikes that a throw hides.
- A strike on the chart is plainly crossed out, as on the pad, and still legible, in high contrast too. It
  never looks like a written throw.
- Finale squares can be selected only while Pencil is on.
- By keyboard, N switches Pencil, O pencils in the next prop, and P turns the strike just typed into a pass.
- Going to another act leaves Pencil as it is, and a reload turns it off.

### Routes

- **Routes** says how many routes fit a prop, and lists the first 30. Picking one draws it on the chart.
  Going to another act closes the list.
- A route runs from the prop's entrance to the finale. It fits if it makes the prop's clues true, follows
  the written throws, and uses no struck one. It never lands on a rest, an entrance or a hand where another
  written throw lands. It visits every hand pencilled with this prop, and none pencilled with another.
- The routes counted are exactly those that fit, each once. So while the throws and notes are right, the
  true route is among them.
- They're ordered throw by throw, with lower first, and then plain before pass.
- On a solved chart, Routes ignores the hidden notes, so each prop has its one true route.

### Hint

- **Hint** says where to look and why. A second press fills in that throw, or erases what's wrong.
- It points out a wrong throw first, and then the earliest wrong note. Of a wrong strike and a wrong prop
  in one hand, it takes the strike first. It never calls a right note wrong.
- Otherwise it chooses as if there were no notes. When it needs routes, it opens the list of the prop with
  the fewest, among those whose routes force a blank circle's throw, and the first listed on a tie.
- Pressing it again and again, without moving, solves the act and loses no right throw or note.
- A click or a tap holds the button still until the act is solved. The hinted circle and the open list are
  brought into view only as far as that allows. So in a short window the list can be out of view, and the
  page can gain some blank space at its end.
- To keep the button still, it has one width, and the page always has its scroll bar. Where the chart
  sticks to the bottom of the window, it's there even if the clues are short.
- By keyboard, a hint may move the button. H takes the focus to the hinted circle, while Enter leaves it on
  the button for a second press.

### Swap

- **Swap**, beside a tossed prop's clues, picks which of the audience's six things is thrown instead. It
  can be used at any time. The jugglers' own props can't be swapped.
- No two props of an act share a name, since a clue could then mean either. So picking what another
  spectator throws makes the two trade, and the menu says so beforehand. Clues and notes stay with their
  spectator.
- Every part of the page agrees on what each spectator threw.
- A swap changes no throw, and loses no note, star or step of Undo. A hint, an open list of routes, a
  picked route and a performance all go on through it.
- A swap is saved with its act alone, and outlasts Start over. It isn't a step of Undo, and isn't in the
  address. It doesn't mark the act begun, or make it the one that a later visit resumes.
- While a Swap menu is open, the keys belong to it, and none reaches the chart.

### Undo, the programme and saved progress

- **Undo** keeps each act's last 1,000 steps, throws and notes alike, until the page is reloaded or another
  tab changes that chart.
- **Start over** clears the throws and the notes, and doesn't ask.
- The **programme** has 20 acts in four sizes, and Surprise me composes more. The address names the act,
  so a friend who opens it gets the same puzzle.
- Throws and notes are saved with their act, and either marks it begun.
- Progress is kept in the browser, as one value. If that can't be read, it's set aside under
  `progress.unread`, and everything starts afresh.
- A saved chart is ignored unless its throws could have been written on its act. So are its notes unless
  they could have been taken there, and its swaps unless they have each of the audience's things once.

## What's proved

The proofs cover the rules, and not the page that uses them. What's drawn, said, performed and saved is
only tested, and so is that the page gives each rule the right values. The proofs also take as given what
each kind of clue counts (`Kind.includes`), and which hands throw and catch (`Act.must_throw` and
`Act.must_catch`). Outside the composer, an index or a sum that isn't proved safe is checked as it runs.

- **Every puzzle has exactly one chart,** and only that chart counts as solved. Each clue is about one prop
  that's in the act, and no two props share a name (`puzzle.stet`).
- **You never have to guess.** Whichever right throws are written, some blank has one free hand in reach,
  or is alone in reaching some hand, or has the same throw on all of a prop's routes (`puzzle.stet`). That
  doesn't make it easy, since a prop can have hundreds of routes to try.
- **Making a puzzle never runs out of clues or panics,** and leaves no clue to spare (`composer.stet`).
  That it finishes, without running out of stack or memory, is only tested.
- **In a chart that obeys the rules, props never meet, vanish or come from nowhere** (`routes.stet`). In
  any chart, both throws of a collision count as colliding, and no others do (`chart.stet`).
- **Each prop follows the written throws,** up to the first that goes wrong. If a throw hits it as it enters,
  it goes no further. It's placed only in hands that its throws lead to, and in all of those while the chart
  can still be finished (`journeys.stet`).
- **A ticked clue is true, and a crossed one is false,** however the blanks are filled in. A clue is never
  crossed while its prop's throws are right, or ticked unless they're all caught, and it has a mark once its
  prop is safely in the finale. Its count never takes a drop for a catch (`ticks.stet`). How early a cross
  appears, and which kinds of clue speak of a catch, are only tested.
- **The line under the chart cheers just when it's solved,** and warns of any collision or fall, unless a
  hint has taken its place. It never warns while every throw is right (`commentary.stet`).
- **Hints are right, and following them solves the act,** so long as asking doesn't panic or run out of
  memory. They take wrong throws first and then the earliest wrong note, their reasons are true, and their
  search picks a prop by the rule above (`hints.stet`). Which circle they point at, that simpler reasons come
  before that search, and that right notes neither sway them nor are erased by them are only tested.
- **Taking or removing a note changes no throw,** and no other note but one that it replaces (`pencil.stet`).
  Where a note may go, and that it replaces only another prop in the same hand, are only tested.
- **The routes found are exactly those that fit,** each once and in order, and right work never rules out
  the true one (`route_finder.stet`). Counting them, and cutting the list at 30, are only tested.
- **A swap gives that spectator what was picked,** and changes no other prop except in a trade. The puzzle,
  throws and notes stay the same but for those names, so all of the above still holds (`swaps.stet`,
  `puzzle.stet` and `pencil.stet`). That stars, Undo and a hint outlast a swap is only tested.
- **The checks of saved throws and swaps are right,** and that of saved notes follows the pencil's own rules
  (`chart.belongs_to`, `Swaps.of` and `pencil.belong_to`). That the page applies them is only tested.

## What's only tested

- **The sentences say what the clues mean.** `reader.stet`, which shares no rules with the solver, reads
  them as English and has to find just the puzzle's chart, for the programme and a sample of other acts. It
  checks the lists of routes too. A search cell by cell finds one answer to each of 25 smaller puzzles.
- **The page shows what the rules work out, and its controls work.** Page tests read back the chart, the
  clues, the hints and the stage, through notes, swaps, reloads and changes of act. Undo, Redo and swaps are
  compared with models, over random turns of two tabs. Other tests check the band's sounds.
- **Only a drag changes the chart, and Hint stays under the pointer.** The scripts in `test/` try random
  presses and pinches, and play random acts by Hint in 13 windows, by mouse and by finger.
- **Both throws of a collision turn red, and every strike is crossed out and stands out** (`test/paint.mjs`
  and `test/strikes.mjs`). No other color is read from the screen, though a test checks that the props'
  colors are far enough apart. That struck numbers can be told apart was judged by eye.
- **The page fits its window.** The keyboard can bring every cell into view, and the page opens with the
  stage clear of the chart. On a phone nothing covers a strike, the Swap menu fits, and an open list shows
  above the chart. In a window under 640 high and up to 1050 wide, the clues and lists are below it instead.
- **A throw takes under a tenth of a second** with the longest list open, which has 14,616 routes
  (`test/pause.mjs`). It takes about 20 ms on a desktop.

Touch and high contrast are emulated, and no real phone or screen reader has been tried. Nobody has listened
to the band, or tried how hard the puzzles are.

## The code

The code is in `site/src`, with the longer lemmas in `site/src/proofs`.

| Files | What they have |
|-|-|
| `act`, `chart`, `routes`, `clues`, `journeys`, `ticks` | The rules, and what becomes of each prop |
| `options`, `deduction`, `puzzle`, `hints` | The solver and its proof |
| `pencil`, `route_finder`, `swaps` | Notes, the routes that fit them, and the stand-ins for an act's original props |
| `props`, `venues`, `routine`, `composer`, `billing` | Making a puzzle from a seed |
| `wording`, `commentary`, `geometry`, `layout`, `choreography`, `music` | Words, positions and sounds, as plain functions |
| `game`, `worksheet`, `edits`, `history`, `progress` | The act, the player's chart, changes to it, Undo, and what's saved |
| `cursor`, `keys`, `sketch`, `route_picker`, `show`, `band` | The selection, the keyboard, a drag or a hover, the open list, and a performance |
| `prompter`, `hint_button`, `steady` | The hint that's showing, asking for one, and scrolling that holds a button still |
| `app`, `board`, `cells`, `arcs`, `playhead`, `commentary_line`, `pad`, `clue_list`, `route_list`, `swap_menu`, `programme`, `help` | The chart, and what's around it |
| `stage`, `scenery`, `figures`, `prop_art` | The theatre |
| `reader` | A second solver, for the tests alone |

`app.css` says how the stage, the chart and the clues share the window. The page tests share their steps in
`player.tests`, and the scripts in `test/` share `chromium.mjs`, `in_page.mjs`, `pictures.mjs` and `draws.mjs`.

A saved chart or a shared address names its puzzle by a seed. A change to the composer changes those
puzzles, so it needs a new storage key in `progress.stet`. A test notices such a change, by comparing the
props, rests, charts and clues of 24 acts with `pinned_acts.txt`. After a change to the composer, the clues
or the wording, run `slow/every_act.stet` by hand. It solves all 39,996 acts from their sentences in about
ten minutes, and all of them pass.

The page uses Stet's look, icons, dialogs, menus, tooltips, shortcuts and undo. It leaves out
`extra/data_table` and its grid, because the chart isn't rows of records: its cells sit on a drawing, with
arcs between them. It leaves out `extra/zoomable`, because a drag on the chart draws a throw, so a long
chart scrolls instead. It leaves out `widgets/list_keys`, because the arrows move in two directions here,
and stay with the chart while a list of routes is open. That list isn't in a `widgets/floating` panel,
because it has to stay open beside its clues while the chart is worked on.
