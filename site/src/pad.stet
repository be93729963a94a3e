// The controls under the chart.
import icons { Icon }
import ./act { Flight, Throw }
import ./billing
import ./cursor
import ./edits
import ./game
import ./history
import ./progress
import ./prop_art { PropIcon }
import ./sketch
import ./wording
import ./worksheet

pub view Pad() {
  if cursor.is_pencil_on and not worksheet.is_solved { <PropRow/> }
  <div class="pad" class.pencilling={cursor.is_pencil_on}>
    if worksheet.is_solved {
      <CurtainCall/>
    } else {
      <div class="numbers">
        <NumberRow label="Throw" is_pass={false}/>
        <NumberRow label="Pass" is_pass={true}/>
      </div>
    }
    <Tools/>
  </div>
}

view CurtainCall() {
  <div class="curtain-call">
    <p>"{progress.listed_solved()} of the programme’s {billing.programme().size} acts solved"</p>
    <button class="primary" on.click={game.open(game.bill.next())}>
      "Next act"
      <Icon name={icons.arrow_right}/>
    </button>
  </div>
}

view NumberRow(label: Str, is_pass: Bool) {
  <div class="number-row">
    <span aria-hidden="true">{label}</span>
    for throw in game.act.throws() if throw.is_pass == is_pass key throw.height {
      <NumberButton name="{label} {throw.height}" throw={throw}/>
    }
  </div>
}

view NumberButton(name: Str, throw: Throw) {
  live flight = Flight { from: cursor.selected, throw }
  live is_struck = worksheet.with_stand_ins.is_struck(@flight)
  live label: Text = if cursor.is_pencil_on {
    "Strike out {name.lower_ascii()}"
  } else if @is_struck {
    "{name}, struck out"
  } else {
    name
  }

  <button
    class.struck={@is_struck}
    aria-label={@label}
    aria-pressed={if cursor.is_pencil_on { @is_struck } else { cursor.selected_throw == throw }}
    disabled={not edits.can_enter(@flight)}
    on.click={
      edits.enter(@flight)
      sketch.hover(none)
    }
    on.pointerenter={if not event.touch { sketch.hover(throw) }}
    on.pointerleave={sketch.hover(none)}
  >
    {wording.notation(throw)}
  </button>
}

view PropRow() {
  <div class="prop-row">
    <span aria-hidden="true">"Prop"</span>
    for entrance in game.act.entrances() key entrance.prop {
      prop = entrance.prop
      <button
        aria-label="Pencil in the {prop.name}"
        aria-pressed={worksheet.with_stand_ins.pencilled_in(cursor.selected) == prop}
        disabled={not worksheet.with_stand_ins.can_take(game.act, :holds(cursor.selected, prop))}
        on.click={edits.pencil_in(prop)}
      >
        <PropIcon prop={prop}/>
      </button>
    }
  </div>
}

view Tools() {
  <div class="tools">
    <label class="pencil-switch">
      <input
        type="checkbox"
        role="switch"
        checked={cursor.is_pencil_on}
        on.change={cursor.switch_pencil(checked)}
      />
      "Pencil"
    </label>
    <Tool label="Erase" disabled={not edits.can_erase} on.click={edits.erase()}>
      <Icon name={icons.eraser}/>
    </Tool>
    <Tool label="Undo" disabled={not history.can_undo} on.click={edits.undo()}>
      <Icon name={icons.undo_2}/>
    </Tool>
    <Tool label="Redo" disabled={not history.can_redo} on.click={edits.redo()}>
      <Icon name={icons.redo_2}/>
    </Tool>
    <Tool label="Start over" disabled={worksheet.is_blank} on.click={edits.start_over()}>
      <Icon name={icons.trash_2}/>
    </Tool>
  </div>
}

view Tool(label: Str, children: view(), ...button) {
  <button class="ghost icon" aria-label={label} data-tip={label} ...>children()</button>
}
