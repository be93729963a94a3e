import ./billing { Number }
import ./composer
import ./props { Prop }
import ./reader { Leg }
import ./routes
import ./samples { scribbled }
import ./venues { Venue }
import ./wording

// README.md's rules for a route that fits, applied to each route that the reader finds.
fn model(made: Puzzle, work: Work, entrance: Entrance) -> List<Text> {
  sentences =
    made.clues.map(wording.sentence).filter(said => said.starts_with("The {entrance.prop.name} "))
  var written = List<Leg>()
  for from, cell in work.throws {
    if cell is some(throw) { written.push(leg_of(from, throw)) }
  }

  reader.routes_from(made.act, entrance.hand)
    .filter(route => sentences.all(said => reader.is_true_of(said, route)))
    .filter(route => {
      route.all(leg => written.all(other => (other.from == leg.from) == (other == leg)))
    })
    .filter(route => route.all(leg => written.all(other => other == leg or other.to != leg.to)))
    .filter(route => work.notes.all(note => match note {
      :strike(flight) =>
        work.throws[flight.from] is not none or not route.has(leg_of(flight.from, flight.throw))
      :holds(hand, prop) if prop == entrance.prop => route.any(leg => leg.to == hand)
      :holds(hand, _) => route.all(leg => leg.to != hand)
    }))
    .map(route => route.map(leg => (leg.to / 2 - leg.from / 2, leg.to % 2 != leg.from % 2)))
    .sorted()
    .map(throws => {
      throws.map(((height, is_pass)) => "{height}{if is_pass { "p" } else { "" }}").join(" ")
    })
}

fn leg_of(from: Int, throw: Throw) -> Leg {
  Leg { from, to: (from / 2 + throw.height) * 2 + (from + Int(throw.is_pass)) % 2 }
}

test "the routes are the model's, in its order, whatever is written and pencilled" (
  venue: Venue,
  number: Number,
  seed: u16,
) {
  set_time_limit(120s)
  made = composer.compose(venue, number)
  for slips in [0, 20, 100] {
    work = scribbled(made, seed, slips)
    for entrance in made.act.entrances() {
      found = routes_for(made, work, entrance)
      expect found.map(route => wording.route_name(route)) == model(made, work, entrance)
      if slips == 0 {
        expect found.has(routes.follow(made.solution, entrance.hand))
      }
    }
  }
}

fn on_the_blank_chart(venue: Venue, number: Number, prop: Prop) -> List<Text> {
  made = composer.compose(venue, number)
  entrance = made.act.entrances().first_where(one => one.prop == prop) else panic("no such prop")
  routes_for(made, Work { throws: chart.blank(made.act) }, entrance)
    .map(route => wording.route_name(route))
}

test "three props have the routes that they're known to have on a blank chart" {
  expect on_the_blank_chart(:street, 1, :teapot) == ["1p 1", "1p 1p", "1p 2"]
  expect on_the_blank_chart(:street, 1, :ring).size == 20
  club = on_the_blank_chart(:circus, 3, :club)
  expect club.size == 2974
  expect club[0] == "1p 1 2p 1p 1 1 1 1 1" and club[29] == "1p 1 2p 1p 1 1 2 3p"
}
