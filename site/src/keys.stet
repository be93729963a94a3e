// The keyboard.
import widgets/shortcuts { Command }
import ./act { Height, Throw }
import ./cursor
import ./edits
import ./game
import ./hint_button
import ./layout { Direction }
import ./show
import ./sketch
import ./worksheet

pub type Action =
  | write(Height)
  | toggle_pass
  | toggle_pencil
  | pencil_next_prop
  | erase
  | move(Direction)
  | follow
  | undo
  | redo
  | hint
  | play

pub live commands: List<Command<Action>> = [
  Command { id: :toggle_pass, label: "Make it a pass, or not", keys: "p" },
  Command { id: :toggle_pencil, label: "Pencil on or off", keys: "n" },
  Command { id: :pencil_next_prop, label: "Pencil in the next prop", keys: "o" },
  Command { id: :erase, label: "Erase", keys: "backspace" },
  Command { id: :follow, label: "Follow the throw", keys: "f" },
  Command { id: :hint, label: "Hint", keys: "h" },
  Command { id: :play, label: "Rehearse, or watch the act", keys: "r" },
  Command { id: :undo, label: "Undo", keys: "mod+z" },
  Command { id: :redo, label: "Redo", keys: "mod+shift+z" },
]

// The help says these in a sentence, and doesn't list them.
live plain_keys: List<Command<Action>> = [
  Command { id: :write(1), label: "Throw a 1", keys: "1" },
  Command { id: :write(2), label: "Throw a 2", keys: "2" },
  Command { id: :write(3), label: "Throw a 3", keys: "3" },
  Command { id: :write(4), label: "Throw a 4", keys: "4" },
  Command { id: :write(5), label: "Throw a 5", keys: "5" },
  Command { id: :erase, label: "Erase", keys: "delete" },
  Command { id: :move(:left), label: "Move left", keys: "left" },
  Command { id: :move(:right), label: "Move right", keys: "right" },
  Command { id: :move(:up), label: "Move up", keys: "up" },
  Command { id: :move(:down), label: "Move down", keys: "down" },
]

var listener = shortcuts.Listener()

pub fn press(event: KeyEvent) {
  if event.key == "Escape" { sketch.cancel() }
  chosen = @listener.press(event, @commands + @plain_keys) else return

  // A key that's held down may walk on, but mustn't ask for hint after hint, or flick to and fro.
  if event.repeat and chosen is not (:move(_) | :follow | :undo | :redo) { return }
  match chosen {
    :write(height) => edits.enter_selected(Throw { height })
    :toggle_pass => toggle_pass()
    :toggle_pencil => cursor.switch_pencil(not cursor.is_pencil_on, moves_focus: true)
    :pencil_next_prop => pencil_next_prop()
    :erase => edits.erase()
    :move(direction) => cursor.move(direction)
    :follow => cursor.follow_throw()
    :hint => hint_button.ask(:shortcut)
    :play => show.toggle()
    :undo => edits.undo()
    :redo => edits.redo()
  }
}

// With the pencil, "3" and then "p" has the same effect as "3p" on the pad, whatever was struck.
fn toggle_pass() {
  if cursor.is_pencil_on {
    edits.flip_last_strike()
  } else if cursor.selected_throw is some(throw) {
    edits.enter_selected(throw.flipped())
  }
}

// Goes through the props in the order that they're listed, and after the last comes none.
fn pencil_next_prop() {
  if not cursor.is_pencil_on { return }
  listed = game.act.entrances().map(entrance => entrance.prop)
  current =
    worksheet.with_stand_ins.pencilled_in(cursor.selected) else return edits.pencil_in(listed[0])
  at = listed.find(current) else panic("a pencilled prop is in the act")
  edits.pencil_in(listed.get(at + 1) else current)
}
