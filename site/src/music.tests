import ./chart { Chart }
import ./samples { small_act, small_chart, written }
import ./journeys

fn played(throws: Chart, voice: Voice, is_solved: Bool = false) -> List<(F64, Int)> {
  score = Score { act: small_act(), journeys: journeys.all(small_act(), throws) }
  sounds_for(score, is_solved)
    .filter(sound => sound.voice == voice)
    .map(sound => (sound.time, sound.pitch))
}

test "each throw makes a sound on its beat, and Ida's are an octave above Otto's" {
  expect played(written("3 . . . . .", "1 . . . . ."), :pluck) == [(0.0, 19), (0.0, 0)]
  expect played(small_chart(), :pluck).map(sound => sound.0) == [0.0, 1.0, 3.0, 0.0, 2.0, 2.0]
}

test "there's a thud for each prop that's lost, and a fanfare only for a solved act" {
  expect played(written("1 . 2 . . .", "2p . 2 . . ."), :thud).size == 1
  expect played(small_chart(), :thud).is_empty() and played(small_chart(), :horn).is_empty()
  expect played(small_chart(), :horn, is_solved: true).size == 4
}
