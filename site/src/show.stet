// The clock of a performance.
import ./band
import ./choreography { Score, curtain_up }
import ./game
import ./music
import ./worksheet

const milliseconds_a_beat = 620.0

// This is none unless a performance is under way.
pub var clock: F64? = none

pub live score = Score { act: game.act, journeys: worksheet.all_journeys }
pub live is_playing = @clock is not none

// Between performances, the jugglers wait to begin, or hold their final pose if the act is solved.
pub live time = @clock else if worksheet.is_solved { @score.curtain_down() } else { curtain_up }

pub action play() {
  restart if running

  Window.scroll_into_view("stage")
  sounds = music.sounds_for(@score, worksheet.is_solved)
  var beats = curtain_up
  @clock = beats
  var last_frame = await Window.next_frame()
  while beats < @score.curtain_down() {
    @clock = beats
    now = await Window.next_frame()

    // A hidden tab gets no frames, and shouldn't miss the act.
    later = beats + (now - last_frame).clamp(0.0, 100.0) / milliseconds_a_beat
    for sound in sounds {
      if beats <= sound.time < later { band.play(sound) }
    }

    beats = later
    last_frame = now
  }

  @clock = none
}

pub fn stop() {
  play.stop()
  @clock = none
}

pub fn toggle() {
  if @is_playing { stop() } else { play() }
}

var unsolved_act: Text? = none

// Any change to the chart stops the show, and the change that solves it starts one.
task follow_chart {
  restart on game.bill, worksheet.throws

  stop()
  has_just_won = worksheet.is_solved and @unsolved_act == game.bill.id()
  @unsolved_act = if worksheet.is_solved { none } else { game.bill.id() }
  if has_just_won and not Window.matches_media("(prefers-reduced-motion: reduce)") { play() }
}
