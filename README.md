# Whatever the Audience Throws

A juggling puzzle. Ida and Otto have a row each on a chart, and every circle takes a number: how
many beats pass before that object is thrown again. Spectators toss in hats, teapots and umbrellas
at marked beats, and clues say such things as "The umbrella crossed over twice." Find the one chart
that fits, and then watch the act.

    stet run --watch    # serves it at http://127.0.0.1:8080
    stet release        # writes the site to site/dist

It's written in Stet, whose pages are experimental. It has been tried only in Chromium.

## Playing

- Pick a circle and then a number, or drag from it to where the throw lands. `3` stays with the
  thrower, and `3p` is a pass. The keyboard works too, and How to play lists the keys.
- **Rehearse** performs whatever is on the chart, drops and all.
- **Hint** says where to look and why. A second press fills in that throw.
- The **programme** has 20 acts in four sizes, and Surprise me composes more. The address names the
  act, so a friend who opens it gets the same puzzle. Progress is kept in the browser.

## The rules that it keeps

- No two objects land in one hand on the same beat. A collision can be written, but it highlights
  both throws, or the throw and the spectator's toss, and that chart can't win.
- No object vanishes. A hand that catches has to throw, and nothing may land on a rest or fly past
  the end. Every object finishes in the finale, held in a hand or balanced on a head.
- Clues are added until only one chart can be deduced, with no guessing. Any clue that the deduction
  can then do without is taken away.

The brief left some things open, and these were our choices. Rests are printed on the chart, so
every other hand is busy. "Crossed over" means passed to the other juggler. Clues don't count the
spectator's toss as a throw. A solved chart is locked until it's undone or started over.

## What's proved

- **Every puzzle has exactly one chart** that obeys the rules and its clues (`puzzle.stet`). This is
  checked each time a puzzle is made, by a solver that's proved never to rule out a chart that fits.
  That the composer always finds enough clues to pass the check is only tested.
- **A chart counts as solved exactly when** it obeys the rules and the clues (`puzzle.stet`).
- **In a chart that obeys the rules,** two props are never in one hand on the same beat, and
  whatever is thrown ends in a hand of the finale (`routes.stet`).
- **A throw is judged to collide exactly when** its hand also gets another throw, or a prop that's
  entering the act. So both throws of a collision are (`chart.stet`). Painting them red is only tested.
- **A hint never misleads.** A throw that it fills in is the solution's, and one that it calls wrong
  isn't (`hints.stet`). That there's always a hint to give is only tested.

The proofs take each clue to mean what `Kind.includes` counts. That this is what its sentence says
is only tested.

## What's only tested

- A search of every possible chart, which shares no code with the solver, finds one answer to each
  of 25 puzzles. It's too slow for the Big Top.
- The ticks, crosses and counts beside the clues, and the sentence under the chart.
- The drawing of the chart, and the pad, keys, dragging, touch, undo, saving, two tabs and addresses.
- On stage, each prop is in the hand that the chart says, and never jumps or leaves the picture.
- The band's notes. Nobody has listened to them yet, and no person has tried how hard
  the puzzles are.

## The code

It's all in `site/src`.

| Files | What they have |
|-|-|
| `act`, `chart`, `routes`, `clues`, `journeys` | The rules, and what becomes of each prop |
| `options`, `deduction`, `puzzle`, `hints` | The solver and its proof |
| `props`, `venues`, `routine`, `composer`, `billing` | Making a puzzle from a seed |
| `wording`, `commentary`, `geometry`, `layout`, `choreography`, `music` | Words, positions and notes, as plain functions |
| `game`, `progress`, `sketch`, `prompter`, `keys`, `show`, `band` | The page's state |
| `app`, `board`, `cells`, `arcs`, `playhead`, `pad`, `clue_list`, `programme`, `help` | The chart, and what's around it |
| `stage`, `scenery`, `figures`, `prop_art` | The theatre |

A saved chart or a shared address names its puzzle by a seed. A change to the composer changes those
puzzles, so it needs a new storage key in `progress.stet`. A test notices such a change.

The page uses Stet's look, icons, dialogs, tooltips, shortcuts and undo. It leaves out
`extra/data_table` and its grid, because the chart isn't rows of records: its cells sit on a drawing,
with arcs between them. It leaves out `extra/zoomable`, because a drag on the chart draws a throw, so
a long chart scrolls instead. It leaves out `widgets/list_keys`, because the arrows move in two
directions here.
