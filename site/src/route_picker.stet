// The list of routes that's open, and the one that's picked from it to be drawn on the chart.
import ./game
import ./props { Prop }
import ./route_finder { routes_for }
import ./routes { Route }
import ./worksheet

const most_listed = 30

// This is the original prop, so that the list stays with its spectator through a swap.
var opened: Prop? = none
var last_picked: Route? = none

pub live open_prop: Prop? = @opened.map(original => game.swaps.stand_in(original))
live entrance = game.act.entrances().first_where(entrance => entrance.prop == @open_prop)

live fitting: List<Route> = if @entrance is some(entrance) {
  routes_for(game.puzzle, worksheet.shown_with_stand_ins, entrance)
} else {
  []
}

pub live count = @fitting.size
pub live listed: List<Route> = @fitting[..min(@count, most_listed)]

// A route that has left the list leaves the chart too.
pub live picked: Route = if @last_picked is some(route) and @listed.has(route) { route } else { [] }

task close_list {
  restart on game.bill

  close()
}

task forget_pick {
  restart on worksheet.is_solved

  @last_picked = none
}

pub fn open(prop: Prop) {
  if @open_prop != prop { @last_picked = none }
  @opened = game.swaps.original(prop)
}

fn close() {
  @opened = none
  @last_picked = none
}

pub fn toggle(prop: Prop) {
  if @open_prop == prop { return close() }
  open(prop)
  Window.scroll_into_view("route-count")
}

// Picking it again rubs it out. A long chart scrolls to show as much of it as it can.
pub fn pick(route: Route) {
  if @last_picked == route {
    @last_picked = none
    return
  }

  @last_picked = route
  Window.scroll_into_view("cell-{route[route.size - 1].landing()}")
  Window.scroll_into_view("cell-{route[0].from}")
}
