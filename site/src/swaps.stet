// What the player has the audience throw, in place of the props that an act was composed with.
import ./props { Prop, jugglers_props, spectators_props }

// The lineup has a stand-in for each of `spectators_props`, whether or not it's in the act. No two
// have the same stand-in, so a clue or a note can never come to mean two props.
pub type Swaps { pub readonly lineup: List<Prop> }
  claim has_each_thing_once(@lineup)

fn has_each_thing_once(lineup: [Prop]) -> Bool {
  lineup.size == spectators_props.size and spectators_props.all(thing => lineup.has(thing))
}

pub fn Swaps.new() -> Swaps {
  claim every prop: Prop { result.stand_in(prop) == prop }

  Swaps { lineup: spectators_props }
}

pub fn Swaps.of(lineup: [Prop]) -> Swaps? {
  claim if result is some(swaps) { swaps.lineup == lineup }

  // So what's saved is never turned down when it's read back.
  claim every saved: Swaps {
    if saved.lineup == lineup { result is not none }
  }

  if has_each_thing_once(lineup) { Swaps { lineup } } else { none }
}

// What's thrown in place of this prop.
pub fn Swaps.stand_in(self, original: Prop) -> Prop {
  claim if jugglers_props.has(original) { result == original } else { spectators_props.has(result) }

  if spectators_props.find(original) is some(at) { @lineup[at] } else { original }
}

// The prop whose place this one has taken.
pub fn Swaps.original(self, stand_in: Prop) -> Prop {
  claim every prop: Prop { (@stand_in(prop) == stand_in) == (prop == result) }

  // Six things fill all six places, so none is there twice.
  proof pigeonhole(spectators_props, thing => thing, @lineup)
  if @lineup.find(stand_in) is some(at) { spectators_props[at] } else { stand_in }
}

pub proof fn no_stand_in_is_shared(swaps: Swaps, one: Prop, other: Prop) {
  claim (swaps.stand_in(one) == swaps.stand_in(other)) == (one == other)

  prove swaps.original(swaps.stand_in(one)) == one
    and swaps.original(swaps.stand_in(other)) == other
}

// Whoever throws `thrown` now throws `wanted`. If another spectator had that, the two trade.
pub fn Swaps.swapped(self, thrown: Prop, wanted: Prop) -> Swaps {
  require spectators_props.has(thrown) and spectators_props.has(wanted)

  claim result.stand_in(@original(thrown)) == wanted
  claim result.stand_in(@original(wanted)) == thrown
  claim every prop: Prop {
    if @stand_in(prop) != thrown and @stand_in(prop) != wanted {
      result.stand_in(prop) == @stand_in(prop)
    }
  }

  Swaps {
    lineup: @lineup.map(prop => if prop == thrown {
      wanted
    } else if prop == wanted {
      thrown
    } else {
      prop
    }),
  }
}
