import ./composer
import ./reader
import ./route_finder { routes_for }
import ./samples { scribbled }
import ./wording

test "a prop is swapped, swapped again, and swapped back" {
  once = Swaps().swapped(:teapot, :cake)
  expect once.stand_in(:teapot) == :cake and once.original(:cake) == :teapot
  expect once.stand_in(:hat) == :hat and once.stand_in(:ring) == :ring
  expect once.swapped(:cake, :fish).stand_in(:teapot) == :fish
  expect once.swapped(:cake, :cake) == once and once.swapped(:cake, :teapot) == Swaps()
}

test "a lineup needs each of the audience's things once, and nothing else" {
  expect Swaps.of([:cake, :boot, :fish, :teapot, :umbrella, :hat])?.stand_in(:hat) == :cake
  expect Swaps.of([]) is none
  expect Swaps.of([:cake, :cake, :fish, :teapot, :umbrella, :hat]) is none
  expect Swaps.of([:ring, :boot, :fish, :teapot, :umbrella, :hat]) is none
  expect Swaps.of([:cake, :boot, :fish, :teapot, :umbrella, :hat, :hat]) is none
}

type Thing = Int where 0 <= it < 6
data Pick { is_second_spectator: Bool, thing: Thing }
type Picks = List<Pick> where it.size <= 8

test "after any swaps, each spectator throws what was picked, and it's the same puzzle" (
  picks: Picks,
  seed: u8,
) {
  set_time_limit(120s)
  made = composer.compose(:fair, seed)
  var swaps = Swaps(), thrown = made.act.entrances()[2..].map(entrance => entrance.prop)
  for pick in picks {
    (who, wanted) = (Int(pick.is_second_spectator), spectators_props[pick.thing])
    swaps = swaps.swapped(thrown[who], wanted)
    if thrown[1 - who] == wanted { thrown.reverse() } else { thrown[who] = wanted }
  }

  swapped = made.with_stand_ins(swaps)
  (before, after) = (made.act.entrances(), swapped.act.entrances())
  expect after[..2] == before[..2] and after[2..].map(entrance => entrance.prop) == thrown
  expect reader.charts_that_fit(swapped.act, swapped.clues.map(wording.sentence)) == [made.solution]

  work = scribbled(made, seed, 20)
  for at, entrance in after {
    expect routes_for(swapped, work.with_stand_ins(swaps), entrance)
      == routes_for(made, work, before[at])
  }
}
