import ./clues { Kind }

fn said(kind: Kind, times: Int) -> Text { sentence(Clue { prop: :teapot, kind, times }) }

test "each kind of clue has its sentence" {
  expect said(:crossing, 2) == "The teapot crossed over twice."
  expect said(:crossing, 0) == "The teapot never crossed over."
  expect said(:above(3), 0) == "The teapot never flew higher than 3."
  expect said(:below(2), 0) == "The teapot never flew lower than 2."
  expect said(:whatever, 4) == "The teapot was thrown four times."
  expect said(:exactly(2), 1) == "The teapot flew a 2 just once."
  expect said(:thrown_by(:otto), 0) == "The teapot was never thrown by Otto."
  expect said(:ending_with(:ida), 1) == "The teapot was with Ida in the finale."
  expect said(:ending_from(4), 1) == "The teapot was sent into the finale with a 4."
}

test "beats are counted from 1" {
  expect said(:landing_on(4), 1) == "The teapot was caught on beat 5."
  expect said(:landing_in(5), 1) == "The teapot was caught by Otto on beat 3."
  expect throw_name(Flight { from: 2, throw: Throw { height: 3, is_pass: true } })
    == "Ida’s 3p on beat 2"
}
