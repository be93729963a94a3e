// The stage, where the jugglers perform whatever is on the chart.
import icons { Icon }
import ./choreography { toss_start }
import ./figures { Figure }
import ./game
import ./journeys { Journey }
import ./prop_art { PropShape }
import ./props { Juggler }
import ./scenery
import ./show
import ./worksheet

pub view Stage() {
  live mood = show.score.mood(show.time)

  // A clean act pleases the jugglers, but the audience came for the one in the clues.
  live is_ovation = @mood == :beaming and worksheet.is_solved

  <section
    class="stage {game.bill.venue.name}"
    id="stage"
    aria-label="Stage"
    data-mood={@mood.name}
  >
    <svg
      viewBox="-260 -20 520 340"
      preserveAspectRatio="xMidYMax meet"
      role="img"
      aria-label={scene(@mood)}
    >
      <scenery.Backdrop venue={game.bill.venue}/>
      for juggler in Juggler.all {
        <Figure juggler={juggler} score={show.score} time={show.time}/>
      }
      for journey in show.score.journeys key journey.entrance.prop {
        if journey.entrance.is_tossed { <TossingArm journey={journey}/> }
      }
      <scenery.Crowd is_cheering={@is_ovation}/>
      for i, crash in show.score.crashes(show.time) key i {
        <path class="crash" transform="translate({crash.svg()})" d={burst}/>
      }
      for journey in show.score.journeys key journey.entrance.prop {
        <FlyingProp journey={journey}/>
      }
      if @is_ovation { <scenery.Confetti/> }
    </svg>
    <scenery.Curtains/>
    <div class="stage-buttons"><PlayButton/></div>
  </section>
}

const burst = "M0-34 7-14 26-24 17-5 36 2 16 9 23 29 5 17-4 35-9 15-29 21-17 4-35-8-14-10-18-30Z"

table scene(mood: choreography.Mood) -> Str {
  :ready    => "Ida and Otto on stage"
  :dismayed => "Ida and Otto have dropped something"
  :beaming  => "Ida and Otto take their bow"
}

view FlyingProp(journey: Journey) {
  live pose = show.score.pose(journey, show.time)

  <g
    data-prop={journey.entrance.prop.name}
    transform="translate({@pose.at.svg()}) rotate({@pose.degrees.to_fixed(0)}) scale(0.95)"
  >
    <circle class="halo" r="24"/>
    <PropShape prop={journey.entrance.prop}/>
  </g>
}

// A spectator holds their prop up, and lowers their arm once it has gone.
view TossingArm(journey: Journey) {
  live sunk = ((show.time - toss_start(journey.entrance.hand) - 0.5) * 50.0).clamp(0.0, 60.0)
  live wrist = show.score.seat_of(journey.entrance.hand).moved(0.0, 16.0 + @sunk)

  <path class="tossing-arm" d="M {@wrist.svg()} l 8 44"/>
}

view PlayButton() {
  <button class="play" on.click={show.toggle()}>
    if show.is_playing {
      <Icon name={icons.square}/>
      "Stop"
    } else {
      <Icon name={icons.play}/>
      if worksheet.is_solved { "Watch the act" } else { "Rehearse" }
    }
  </button>
}
