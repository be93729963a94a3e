// During a performance, a line sweeps across the chart, and each prop rides along its arcs.
import ./choreography { catch_time, flown }
import ./game
import ./geometry { Point }
import ./journeys { Journey }
import ./layout
import ./prop_art { PropIcon }
import ./worksheet

pub view Playhead(time: F64) {
  live across = layout.x_at(game.act, time)

  if 0.0 <= @across <= 100.0 { <div class="playhead" style.left="{@across}%"></div> }
  for journey in worksheet.all_journeys key journey.entrance.prop {
    place = rider_at(journey, time) else continue
    <span class="rider" style.left="{place.x}%" style.top="{place.y}%">
      <PropIcon prop={journey.entrance.prop}/>
    </span>
  }
}

// A prop rides only while it's in the air, and over the chart.
fn rider_at(journey: Journey, time: F64) -> Point? {
  flight = try journey.flights.first_where(flight => time < catch_time(flight.landing()))
  done = flown(flight, time)
  place = layout.arc(game.act, flight).at(done)
  if done > 0.0 and place.x < 98.0 { place } else { none }
}
