// Where the hands and the props are on the stage, at any moment of a performance.
//
// Time is in beats, and a throw leaves its hand on the beat. The stage is 0 across its middle, and
// y grows downward.
import math { pi }
import ./act { Act, Flight, Grip, Hand, beat_of, hand_at, juggler_of }
import ./geometry { Point }
import ./journeys { Journey }
import ./props { Juggler }

// Everything that decides what the audience sees.
pub data Score { act: Act, journeys: List<Journey> }

pub const curtain_up = -1.5
pub const floor = 262.0

// An object is caught this long before its next throw.
const dwell = 0.45
const follow_through = 0.6
const toss_time = 1.7
const tumble_time = 1.1

pub fn Score.is_clean(self) -> Bool { @journeys.all(journey => journey.ending == :bows) }

// When the last prop is caught, or starts to fall.
pub fn Score.last_catch(self) -> F64 {
  catch_time(@journeys.map(journey => journey.last_hand()).max() else 0)
}

pub fn Score.curtain_down(self) -> F64 { @last_catch() + 3.0 }

pub fn catch_time(hand: Hand) -> F64 { F64(beat_of(hand)) - dwell }

// How far along something is that starts at `start` and lasts `length`, from 0 to 1.
fn share(time: F64, start: F64, length: F64) -> F64 { ((time - start) / length).clamp(0.0, 1.0) }

// A parabola that rises `rise` above the straight line between its ends.
fn lob(from: Point, to: Point, rise: F64, done: F64) -> Point {
  from.toward(to, done).moved(0.0, -4.0 * rise * done * (1.0 - done))
}

pub fn mark_of(juggler: Juggler) -> F64 {
  if juggler == :ida { -112.0 } else { 112.0 }
}

// The jugglers face us, so their right hands are on our left.
table side(grip: Grip) -> F64 {
  :right => -1.0
  :left  => 1.0
  :head  => 0.0
}

fn catching_point(juggler: Juggler, grip: Grip) -> Point {
  Point { x: mark_of(juggler) + 54.0 * side(grip), y: if grip == :head { 127.0 } else { 200.0 } }
}

// A hand waits where it catches, scoops inward to throw, and swings back out. After a clean act it
// goes up in a flourish.
pub fn Score.palm(self, juggler: Juggler, grip: Grip, time: F64) -> Point {
  waiting = catching_point(juggler, grip)
  if grip == :head { return waiting }

  release = waiting.moved(-24.0 * side(grip), -8.0)
  if @beat_in_progress(juggler, grip, time) is some(beat) {
    if time <= beat {
      return lob(waiting, release, -16.0, share(time, beat - dwell, dwell))
    }

    return lob(release, waiting, 12.0, share(time, beat, follow_through))
  }

  waiting.toward(waiting.moved(4.0 * side(grip), -48.0), @flourish(time))
}

// The beat of the throw that this hand is in the middle of, if any.
fn Score.beat_in_progress(self, juggler: Juggler, grip: Grip, time: F64) -> F64? {
  for journey in @journeys {
    for flight in journey.flights {
      beat = beat_of(flight.from)
      is_this_hand = juggler_of(flight.from) == juggler and @act.grip_on(beat) == grip
      if is_this_hand and -dwell <= time - F64(beat) <= follow_through { return F64(beat) }
    }
  }

  none
}

fn Score.flourish(self, time: F64) -> F64 {
  if @is_clean() { (share(time, @last_catch() + 0.7, 0.6) * pi / 2.0).sin() } else { 0.0 }
}

// A prop sits just above the hand that has it.
fn Score.held_in(self, hand: Hand, time: F64) -> Point {
  @palm(juggler_of(hand), @act.grip_on(beat_of(hand)), time).moved(0.0, -15.0)
}

// Each spectator who has something to toss has a seat of their own in the front row.
pub fn Score.seat_of(self, entrance: Hand) -> Point {
  earlier = @journeys.count(other => other.entrance.is_tossed and other.entrance.hand < entrance)
  Point { x: [0.0, 222.0, -222.0][earlier % 3], y: 266.0 }
}

pub fn toss_start(entrance: Hand) -> F64 { catch_time(entrance) - toss_time }

pub data Pose { at: Point, degrees: F64 = 0.0 }

pub fn Score.pose(self, journey: Journey, time: F64) -> Pose {
  entrance = journey.entrance
  if entrance.is_tossed and time < catch_time(entrance.hand) {
    done = share(time, toss_start(entrance.hand), toss_time)
    to = @held_in(entrance.hand, catch_time(entrance.hand))
    return Pose { at: lob(@seat_of(entrance.hand), to, 140.0, done), degrees: -360.0 * done }
  }

  for flight in journey.flights {
    if time <= F64(beat_of(flight.from)) { return Pose { at: @held_in(flight.from, time) } }
    if time < catch_time(flight.landing()) { return @in_flight(flight, time) }
  }

  last = journey.last_hand()
  if journey.ending == :bows or time < catch_time(last) { return Pose { at: @held_in(last, time) } }
  @tumbling(journey, time)
}

// How much of a throw is over, from 0 to 1.
pub fn flown(flight: Flight, time: F64) -> F64 {
  share(time, F64(beat_of(flight.from)), F64(flight.throw.height) - dwell)
}

const rises = [20.0, 68.0, 100.0, 130.0, 158.0]

fn Score.in_flight(self, flight: Flight, time: F64) -> Pose {
  from = @held_in(flight.from, F64(beat_of(flight.from)))
  to = @held_in(flight.landing(), catch_time(flight.landing()))
  height = flight.throw.height

  // A throw to the head is already climbing, and would otherwise go up behind the curtain.
  rise = max(20.0, rises[height - 1] - (from.y - to.y) * 0.6)

  // A prop spins whole turns, so that it's caught the right way up.
  turns = F64(height / 2) * if to.x < from.x { -1.0 } else { 1.0 }
  done = flown(flight, time)
  Pose { at: lob(from, to, rise, done), degrees: 360.0 * turns * done }
}

// Each prop bounces its own way, so that those that fall together lie apart.
fn Score.tumbling(self, journey: Journey, time: F64) -> Pose {
  last = journey.last_hand()
  from = @held_in(last, catch_time(last))
  order = @journeys.count(other => other.entrance.hand < journey.entrance.hand)
  bounce = (26.0 + 12.0 * F64(order)) * if order % 2 == 0 { -1.0 } else { 1.0 }
  done = share(time, catch_time(last), tumble_time)
  resting = Point { x: from.x + bounce, y: floor - 10.0 }
  Pose { at: lob(from, resting, 46.0, done), degrees: 430.0 * done }
}

// Where there has just been a collision.
pub fn Score.crashes(self, time: F64) -> List<Point> {
  @journeys
    .filter(journey => journey.ending == :collides)
    .map(journey => journey.last_hand())
    .filter(hand => 0.0 <= time - catch_time(hand) < 0.6)
    .map(hand => @held_in(hand, catch_time(hand)))
}

pub type Mood = ready | dismayed | beaming

pub fn Score.mood(self, time: F64) -> Mood {
  if @flourish(time) > 0.0 { return :beaming }
  has_dropped =
    @journeys.any(journey => journey.ending != :bows and time >= catch_time(journey.last_hand()))
  if has_dropped { :dismayed } else { :ready }
}
