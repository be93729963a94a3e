// Ida and Otto. Each is drawn about their own mark on the stage.
import ./act { Grip }
import ./choreography { Mood, Score, mark_of }
import ./geometry { Point }
import ./props { Juggler }

pub view Figure(juggler: Juggler, score: Score, time: F64) {
  <g class={juggler.name}>
    <g transform="translate({mark_of(juggler)} 0)">
      <ellipse class="shadow" cy="263" rx="30" ry="5"/>
      if juggler == :ida { <IdaBody/> } else { <OttoBody/> }
    </g>
    for grip in [Grip.right, Grip.left] {
      <Arm mark={mark_of(juggler)} palm={score.palm(juggler, grip, time)}/>
    }
    <g transform="translate({mark_of(juggler)} 146)">
      <Head juggler={juggler} mood={score.mood(time)} gaze={gaze(juggler, score, time)}/>
    </g>
  </g>
}

// A juggler watches whichever prop is highest. This is how far that moves the eyes.
fn gaze(juggler: Juggler, score: Score, time: F64) -> Point {
  ahead = Point { x: 0.0, y: 0.0 }
  if score.mood(time) == :beaming { return ahead }
  places = score.journeys.map(journey => score.pose(journey, time).at)
  highest = places.min_by(place => place.y.to_int_clamped(-1000, 1000)) else return ahead
  offset = highest.moved(-mark_of(juggler), -146.0)
  ahead.toward(offset, 1.8 / max(1.0, offset.x.hypot(offset.y)))
}

view IdaBody() {
  <path class="legs" d="M-6 212-9 257M6 212 9 257"/>
  <path class="shoes" d="M-5 254v8h-17q1-7 17-8ZM5 254v8h17q-1-7-17-8Z"/>
  <path class="trim" d="M-10 198-31 220q5 7 11 3 5 7 13 2 7 6 14 0 8 5 13-2 6 4 11-3L10 198Z"/>
  <path class="costume" d="M-15 167q15-6 30 0l-5 32q10 8 13 16-23 8-46 0 3-8 13-16Z"/>
  <path class="trim" d="M0 175l2.4 5 5.4.6-4 3.8 1 5.4L0 187l-4.8 2.8 1-5.4-4-3.8 5.4-.6Z"/>
}

view OttoBody() {
  <path class="legs" d="M-9 214-11 253M9 214 11 253"/>
  <path class="shoes" d="M-4 254v8h-24q1-9 24-8ZM4 254v8h24q-1-9-24-8Z"/>
  <path class="shirt" d="M-17 167q17-7 34 0 9 22 4 42h-42q-5-20 4-42Z"/>
  <path class="stripes" d="M-19 176h38M-21 186h42M-22 196h44"/>
  <path class="trousers" d="M-22 203h44q0 17-22 19-22-2-22-19Z"/>
  <path class="trim" d="M0 168l-10-5v11l20-11v11Z"/>
}

view Arm(mark: F64, palm: Point) {
  live side = if palm.x < mark { -1.0 } else { 1.0 }
  live shoulder = Point { x: mark + 15.0 * @side, y: 171.0 }
  live elbow = @shoulder.toward(palm, 0.5).moved(2.0 * @side, 20.0)

  <path class="arm" d="M {@shoulder.svg()} Q {@elbow.svg()} {palm.svg()}"/>
  <ellipse class="glove" transform="translate({palm.svg()})" rx="7.5" ry="5.5"/>
}

view Head(juggler: Juggler, mood: Mood, gaze: Point) {
  if juggler == :ida {
    <path class="hair" d="M-22 12Q-26-21 0-21t22 33q-22 8-44 0Z"/>
  } else {
    <path class="hair" d="M-15-9q-12 2-7 13h44q5-11-7-13Z"/>
  }
  <circle class="skin" r="18"/>
  if juggler == :ida {
    <path class="hair" d="M-19-2Q-18-21 0-20t19 18Q8-6 3-13-5-5-19-2Z"/>
  }
  for side in [-1, 1] {
    <circle class="cheek" cx={side * 12} cy="6" r="3.4"/>
    <circle class="eye" cx={side * 7} cy="-1" r="4.2"/>
    <circle class="pupil" cx={F64(side * 7) + gaze.x} cy={gaze.y - 1.0} r="2.2"/>
  }
  match mood {
    :ready => <path class="smile" d="M-4.5 10.5q4.5 4 9 0"/>
    :dismayed => <ellipse class="mouth" cy="12" rx="3.4" ry="4"/>
    :beaming => <path class="mouth" d="M-7 8H7q-1 8-7 8t-7-8Z"/>
  }
  if juggler == :otto {
    <path class="hair" d="M0 4q-6-1-9 3-4 1-6-3 0 9 15 4 15 5 15-4-2 4-6 3-3-4-9-3Z"/>
  }
}
