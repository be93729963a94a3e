// The controls under the chart.
import icons { Icon }
import ./act { Flight, Throw }
import ./billing
import ./game
import ./progress
import ./prop_art { PropIcon }
import ./sketch
import ./wording

pub view Pad() {
  if game.is_pencil_on and not game.is_solved { <PropRow/> }
  <div class="pad" class.pencilling={game.is_pencil_on}>
    if game.is_solved {
      <CurtainCall/>
    } else {
      <div class="numbers">
        <NumberRow label="Throw" is_pass={false}/>
        <NumberRow label="Pass" is_pass={true}/>
      </div>
    }
    <Tools/>
  </div>
}

view CurtainCall() {
  <div class="curtain-call">
    <p>"{progress.listed_solved()} of the programme’s {billing.programme().size} acts solved"</p>
    <button class="primary" on.click={game.open(game.bill.next())}>
      "Next act"
      <Icon name={icons.arrow_right}/>
    </button>
  </div>
}

view NumberRow(label: Str, is_pass: Bool) {
  <div class="number-row">
    <span aria-hidden="true">{label}</span>
    for throw in game.act.throws() if throw.is_pass == is_pass key throw.height {
      <NumberButton name="{label} {throw.height}" throw={throw}/>
    }
  </div>
}

view NumberButton(name: Str, throw: Throw) {
  live flight = Flight { from: game.selected, throw }
  live is_struck = game.work.is_struck(@flight)
  live label: Text = if game.is_pencil_on {
    "Strike out {name.lower_ascii()}"
  } else if @is_struck {
    "{name}, struck out"
  } else {
    name
  }

  <button
    class.struck={@is_struck}
    aria-label={@label}
    aria-pressed={if game.is_pencil_on { @is_struck } else { game.selected_throw == throw }}
    disabled={not game.can_enter(@flight)}
    on.click={
      game.enter(@flight)
      sketch.hover(none)
    }
    on.pointerenter={if not event.touch { sketch.hover(throw) }}
    on.pointerleave={sketch.hover(none)}
  >
    {wording.notation(throw)}
  </button>
}

view PropRow() {
  <div class="prop-row">
    <span aria-hidden="true">"Prop"</span>
    for entrance in game.act.entrances() key entrance.prop {
      prop = entrance.prop
      <button
        aria-label="Pencil in the {prop.name}"
        aria-pressed={game.work.pencilled_in(game.selected) == prop}
        disabled={not game.work.can_take(game.act, :holds(game.selected, prop))}
        on.click={game.pencil_in(prop)}
      >
        <PropIcon prop={prop}/>
      </button>
    }
  </div>
}

view Tools() {
  <div class="tools">
    <label class="pencil-switch">
      <input
        type="checkbox"
        role="switch"
        checked={game.is_pencil_on}
        on.change={game.switch_pencil(checked)}
      />
      "Pencil"
    </label>
    <Tool label="Erase" disabled={not game.can_erase} on.click={game.erase()}>
      <Icon name={icons.eraser}/>
    </Tool>
    <Tool label="Undo" disabled={not game.can_undo} on.click={game.undo_step()}>
      <Icon name={icons.undo_2}/>
    </Tool>
    <Tool label="Redo" disabled={not game.can_redo} on.click={game.redo_step()}>
      <Icon name={icons.redo_2}/>
    </Tool>
    <Tool label="Start over" disabled={game.is_blank} on.click={game.start_over()}>
      <Icon name={icons.trash_2}/>
    </Tool>
  </div>
}

view Tool(label: Str, children: view(), ...button) {
  <button class="ghost icon" aria-label={label} data-tip={label} ...>children()</button>
}
