// The empty chart of an act, and the arithmetic of a throw.
import json { Json }
import ./props { Juggler, Prop }
import ./swaps { Swaps }

// A hand is one juggler's turn on one beat, which is one cell of the chart. Hands are numbered in
// order of time: Ida's first is 0, Otto's first is 1, Ida's second is 2, and so on.
pub type Hand = Int where 0 <= it

pub fn hand_at(juggler: Juggler, beat: Int) -> Hand { beat * 2 + Int(juggler) }

// Beats are counted from 0 here, and from 1 on the page.
pub fn beat_of(hand: Hand) -> Int { hand / 2 }

pub fn juggler_of(hand: Hand) -> Juggler {
  if hand % 2 == 0 { :ida } else { :otto }
}

// How many beats pass before the object is thrown again.
pub type Height = Int where 1 <= it <= 5

pub data Throw { height: Height, is_pass: Bool = false }
pub Throw is Json

// The same number as a pass, or a pass as a plain throw.
pub fn Throw.flipped(self) -> Throw { Throw { ..self, is_pass: not @is_pass } }

// Lower comes first, and then plain before pass.
pub spec fn is_lower(one: Throw, other: Throw) -> Bool {
  one.height < other.height or (one.height == other.height and other.is_pass and not one.is_pass)
}

pub spec fn are_rising(throws: [Throw]) -> Bool {
  every later in 0..throws.size {
    every earlier in 0..later { is_lower(throws[earlier], throws[later]) }
  }
}

// A throw in its place on the chart.
pub data Flight { from: Size, throw: Throw }
pub Flight is Json

// The hand that the object comes down in, which may be beyond the end of the chart.
pub fn Flight.landing(self) -> Hand {
  claim beat_of(result) == beat_of(@from) + @throw.height
  claim (juggler_of(result) != juggler_of(@from)) == @throw.is_pass

  thrower = juggler_of(@from)
  catcher = if @throw.is_pass { thrower.partner() } else { thrower }
  hand_at(catcher, beat_of(@from) + @throw.height)
}

// What a hand has to do.
pub type Role =
  | starts(Prop)    // It begins the act with one of the jugglers' own props, and throws it.
  | receives(Prop)  // It catches what a spectator tosses in, and throws it.
  | relays          // It catches a juggler's throw, and throws it on.
  | keeps           // It catches a juggler's throw in the finale, and holds it for the bow.
  | rests           // It neither catches nor throws.

// The finale is whatever comes after the first `beats` beats. There's a role for every hand.
pub data Act { beats: Size, highest: Height, roles: List<Role> }

pub fn Act.hands(self) -> Size { @roles.size }

pub fn Act.is_finale(self, hand: Hand) -> Bool { beat_of(hand) >= @beats }

pub type Grip = right | left | head

// Jugglers use their right and left hands by turns. By the third beat of a finale both may be full,
// so what comes down then is balanced on the head.
pub fn Act.grip_on(self, beat: Int) -> Grip {
  if beat >= @beats + 2 { :head } else if beat % 2 == 0 { :right } else { :left }
}

// The prop that joins the act in this hand, if one does.
pub fn Act.entering(self, hand: Hand) -> Prop? {
  match try @roles.get(hand) {
    :starts(prop) | :receives(prop) => prop
    else => none
  }
}

pub fn Act.must_throw(self, hand: Hand) -> Bool {
  @roles.get(hand) is some(:starts(_) | :receives(_) | :relays)
}

// Whether the hand is waiting for a juggler's throw.
pub fn Act.must_catch(self, hand: Hand) -> Bool { @roles.get(hand) is some(:relays | :keeps) }

pub fn Act.has(self, prop: Prop) -> Bool {
  claim result == any hand in 0..@hands() { @entering(hand) == prop }

  @roles.has(:starts(prop)) or @roles.has(:receives(prop))
}

pub fn Act.with_stand_ins(self, swaps: Swaps) -> Act {
  claim result.beats == @beats and result.highest == @highest and result.hands() == @hands()
  claim every hand: Hand {
    result.entering(hand) == @entering(hand).map(prop => swaps.stand_in(prop))
      and result.must_throw(hand) == @must_throw(hand)
      and result.must_catch(hand) == @must_catch(hand)
  }

  roles = @roles.map(role => match role {
    :starts(prop) => Role.starts(swaps.stand_in(prop))
    :receives(prop) => Role.receives(swaps.stand_in(prop))
    else => role
  })

  Act { ..self, roles }
}

// Whether the act is what the page says it is: each prop has a name of its own, the throwing is
// over by the finale, and nothing is held for the bow until then.
pub spec fn is_well_formed(act: Act) -> Bool {
  every hand, role in act.roles {
    (role == :rests or (role == :keeps) == act.is_finale(hand)) and every other in 0..hand {
      act.entering(hand) is none or act.entering(other) != act.entering(hand)
    }
  }
}

pub fn Act.makes_sense(self) -> Bool {
  claim result == is_well_formed(self)

  for hand, role in @roles {
    if role != :rests and (role == :keeps) != @is_finale(hand) { return false }
    prop = @entering(hand) else continue
    for other in 0..hand {
      if @entering(other) == prop { return false }
    }
  }

  true
}

// Every throw that the act allows, from the lowest to the highest.
pub fn Act.throws(self) -> List<Throw> {
  claim every throw: Throw { result.has(throw) == (throw.height <= @highest) }
  claim are_rising(result)

  var throws = List<Throw>()
  for height in 1..=@highest {
    throws.push(Throw { height })
    throws.push(Throw { height, is_pass: true })
  }

  throws
}

// Whether the throw may be written in that cell, wisely or not.
pub fn Act.has_room_for(self, flight: Flight) -> Bool {
  @must_throw(flight.from) and flight.throw.height <= @highest
}

pub data Entrance { prop: Prop, hand: Hand, is_tossed: Bool }

// Every prop of the act, in the order that they join it.
pub fn Act.entrances(self) -> List<Entrance> {
  claim every entrance in result { @entering(entrance.hand) == entrance.prop }
  claim every entrance in result {
    entrance.is_tossed == (@roles[entrance.hand] is :receives(_))
  }

  claim every hand in 0..@hands() {
    if @entering(hand) is not none {
      any entrance in result { entrance.hand == hand }
    }
  }

  claim every later in 0..result.size {
    every earlier in 0..later { result[earlier].hand < result[later].hand }
  }

  var found = List<Entrance>()
  for hand, role in @roles {
    if @entering(hand) is some(prop) {
      found.push(Entrance { prop, hand, is_tossed: role is :receives(_) })
    }
  }

  found
}
