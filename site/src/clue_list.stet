// The clues, grouped by prop, each with how it stands on the player's chart.
import icons { Icon }
import ./act { Entrance }
import ./clues { Clue, Standing }
import ./cursor
import ./game
import ./journeys { Journey }
import ./prop_art { PropIcon }
import ./route_list { RouteList, RoutesButton }
import ./route_picker
import ./swap_menu { SwapMenu }
import ./ticks
import ./wording
import ./worksheet

pub view ClueList() {
  <div class="props">
    for journey in worksheet.all_journeys key journey.entrance.hand {
      <PropClues journey={journey}/>
    }
  </div>
}

view PropClues(journey: Journey) {
  live prop = journey.entrance.prop
  live about_it = game.puzzle.clues.filter(clue => clue.prop == @prop)
  live is_in_hand =
    not worksheet.is_solved and journeys.prop_in(worksheet.all_journeys, cursor.selected) == @prop

  <article class.in-hand={@is_in_hand} style.--prop={@prop.color}>
    <span class="portrait"><PropIcon prop={@prop}/></span>
    <h3>{@prop.title} " " <small>{origin(journey.entrance)}</small></h3>
    <ul>
      for clue in @about_it key clue { <ClueLine clue={clue} journey={journey}/> }
    </ul>
    if journey.entrance.is_tossed { <SwapMenu thrown={@prop}/> }
    <RoutesButton prop={@prop}/>
    if route_picker.open_prop == @prop { <RouteList prop={@prop}/> }
  </article>
}

fn origin(entrance: Entrance) -> Text {
  "{if entrance.is_tossed { "tossed to" } else { "starts with" }} {wording.place(entrance.hand)}"
}

view ClueLine(clue: Clue, journey: Journey) {
  live standing = ticks.standing_of(game.act, journey, clue)
  live so_far = ticks.count_so_far(game.act, journey, clue)

  <li class={@standing.name}>
    <Mark standing={@standing}/>
    <span class="sentence">{wording.sentence(clue)}</span>
    if @so_far > 0 and clue.times > 0 and @standing != :kept {
      <small class="tally">"{@so_far} of {clue.times}"</small>
    }
  </li>
}

view Mark(standing: Standing) {
  <span class="mark" role="img" aria-label={standing.name}>
    match standing {
      :open => <Icon name={icons.circle_dashed}/>
      :kept => <Icon name={icons.check}/>
      :broken => <Icon name={icons.x}/>
    }
  </span>
}
