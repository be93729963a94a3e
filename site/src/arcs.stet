// The lines on the chart: an arc for each throw, a dotted one for each spectator's toss, the route
// that's picked from a list, and the sketch of a throw that's being dragged or hovered over.
import ./act { Entrance, Flight }
import ./chart
import ./game
import ./journeys
import ./layout
import ./prop_art { PropIcon }
import ./route_picker
import ./sketch
import ./worksheet

pub view Arcs() {
  live tosses = game.act.entrances().filter(entrance => entrance.is_tossed)

  <svg viewBox="0 0 100 100" preserveAspectRatio="none" aria-hidden="true">
    for beat in 0..layout.columns(game.act) {
      <path class="beat" d="M {layout.x_at(game.act, F64(beat))} 0 V 100"/>
    }
    for entrance in @tosses key entrance.hand { <Toss entrance={entrance}/> }
    for flight in chart.written_flights(worksheet.throws) key flight { <Arc flight={flight}/> }
    <PickedRoute/>
    <Sketch/>
  </svg>
  for entrance in @tosses key entrance.hand {
    start = layout.toss(game.act, entrance.hand).start
    <span class="tossed" style.left="{start.x}%" style.top="{start.y}%">
      <PropIcon prop={entrance.prop}/>
    </span>
  }
}

// A drag snaps to an arc when it's over a hand that's in reach, and is a loose thread otherwise.
view Sketch() {
  if sketch.flight is some(flight) {
    <path class="sketch" d={layout.arc(game.act, flight).svg()}/>
  } else if sketch.drag is some(drag) {
    <path class="thread" d="M {layout.center(game.act, drag.from).svg()} L {drag.at.svg()}"/>
  }
}

view PickedRoute() {
  prop = route_picker.open_prop else return

  for flight in route_picker.picked key flight {
    <path class="route" stroke={prop.color} d={layout.arc(game.act, flight).svg()}/>
  }
}

view Toss(entrance: Entrance) {
  <path
    class="toss"
    class.collides={chart.is_fed(worksheet.throws, entrance.hand)}
    data-to={entrance.hand}
    stroke={entrance.prop.color}
    d={layout.toss(game.act, entrance.hand).svg()}
  />
}

// An arc takes its prop's color once the throws before it show which prop that is.
view Arc(flight: Flight) {
  live prop = journeys.prop_in(worksheet.all_journeys, flight.from)

  <path
    class="arc {chart.fate(game.act, worksheet.throws, flight).name}"
    data-from={flight.from}
    stroke={@prop?.color else "#a2937f"}
    d={layout.arc(game.act, flight).svg()}
  />
}
