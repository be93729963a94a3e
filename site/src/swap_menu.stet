// A tossed prop's Swap button, and its menu of the audience's things.
import widgets/menus
import ./game
import ./prop_art { PropIcon }
import ./props { Prop, spectators_props }

pub view SwapMenu(thrown: Prop) {
  var is_on_button = false

  // An open menu takes the letters, numbers and arrows, but would let Backspace erase a throw.
  <div class="swap" on.keydown={if not @is_on_button { event.stop_propagation() }}>
    <menus.Menu
      class="small prop-button"
      aria-label="Swap the {thrown.name}"
      popup_label="Swap the {thrown.name} for"
      on.focus={@is_on_button = true}
      on.blur={@is_on_button = false}
    >
      view label() { "Swap" }
      for thing in spectators_props { <Choice thrown={thrown} thing={thing}/> }
    </menus.Menu>
  </div>
}

view Choice(thrown: Prop, thing: Prop) {
  <menus.RadioItem checked={thing == thrown} on.click={game.swap(thrown, thing)}>
    <span class="picture"><PropIcon prop={thing}/></span>
    {thing.title}
    if thing != thrown and game.act.has(thing) { " " <small>"trades places"</small> }
  </menus.RadioItem>
}
