// The chart: a row of cells for each juggler, over the arcs of the throws.
import ./arcs { Arcs }
import ./cells { Cell }
import ./game
import ./layout
import ./playhead { Playhead }
import ./props { Juggler }
import ./show
import ./sketch

pub view Board() {
  <div class="scroller" id="chart">
    <div class="sheet" style.--columns={layout.columns(game.act)}>
      <div class="names" aria-hidden="true">
        for juggler in Juggler.all { <b class="name-{juggler.name}">{juggler.title}</b> }
      </div>
      <BeatNumbers/>
      <div
        class="board"
        role="group"
        aria-label="Juggling chart"
        on.mount={sketch.watch_for_pinches()}
        on.pointermove={sketch.move(event)}
        on.pointerup={sketch.let_go(event)}
        on.pointercancel={sketch.cancel()}
      >
        <div class="finale" style.left="{F64(game.act.beats) * layout.column_width(game.act)}%">
          <span>"Finale"</span>
        </div>
        <Arcs/>
        for hand in 0..game.act.hands() { <Cell hand={hand}/> }
        if show.clock is some(time) { <Playhead time={time}/> }
      </div>
    </div>
  </div>
}

view BeatNumbers() {
  <div class="beats" aria-hidden="true">
    for beat in 0..layout.columns(game.act) {
      <span><b>"{beat + 1}"</b><small>{game.act.grip_on(beat).name}</small></span>
    }
  </div>
}
