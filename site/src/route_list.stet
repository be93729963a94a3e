// A prop's Routes button, and the list that it opens under that prop's clues.
import ./props { Prop }
import ./route_picker
import ./wording

pub view RoutesButton(prop: Prop) {
  <button
    class="small prop-button opener"
    aria-label="Routes for the {prop.name}"
    aria-expanded={route_picker.open_prop == prop}
    on.click={route_picker.toggle(prop)}
  >
    "Routes"
  </button>
}

// It takes the focus from a route that no longer fits.
pub view RouteList(prop: Prop) {
  <div class="routes" id="routes" role="group" aria-label="The {prop.name}’s routes" tabindex="-1">
    <p id="route-count" role="status">
      {wording.route_count(prop, route_picker.count, route_picker.listed.size)}
    </p>
    <div class="choices">
      for route in route_picker.listed key route {
        <button aria-pressed={route_picker.picked == route} on.click={route_picker.pick(route)}>
          {wording.route_name(route)}
        </button>
      }
    </div>
  </div>
}
