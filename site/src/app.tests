import test_tabs { css, open_tab, role }
import ./player { cell, cells, nearly_solve_first_act, put, remark, solve_first_act }

with test_tabs

test "the first act starts blank, with its rests and its props" {
  tab = open_tab("/")
  expect cells(tab) == ["", "", "", "", "", ""]
  expect tab.name_of(cell(5)) == "Otto on beat 3 throws the teapot: blank"
  expect tab.count(css(".rest")) == 3 and tab.is_visible(role(:img, "Ida on beat 2 rests"))
  expect tab.count(css(".toss[data-to='5']")) == 1 and tab.count(css(".waiting")) == 6
  expect remark(tab).starts_with("Ida on beat 1 has the ring to throw.")
}

test "a throw is written, drawn, and carries its prop to the next hand" {
  tab = open_tab("/")
  put(tab, 1, "Pass 2")
  expect cells(tab) == ["", "2p", "", "", "", ""]
  expect remark(tab) == "Otto on beat 1 passes the club to Ida on beat 3."
  expect tab.name_of(cell(4)) == "Ida on beat 3 throws the club: blank"
  expect tab.count(css(".waiting")) == 5

  // Of six columns, the middle of the first is 8.3% across, and of the third 41.7%.
  arc = tab.attribute(css(".arc"), "d") else ""
  expect arc.starts_with("M 8.3 68.0 ") and arc.ends_with(" 41.7 32.0")
  expect tab.attribute(css(".arc"), "stroke") == "#0f8f8a"
}

test "a collision highlights both throws, until one is changed" {
  tab = open_tab("/")
  put(tab, 0, "Throw 2")
  put(tab, 5, "Pass 1")
  put(tab, 1, "Pass 2")
  expect tab.texts(css(".hand.collides")) == ["2", "2p"]
  expect tab.count(css(".arc.collides")) == 2 and tab.count(css(".arc.caught[data-from='5']")) == 1
  expect tab.count(css(".crowded")) == 1 and tab.count(css(".crowded[data-hand='4']")) == 1
  expect remark(tab)
    == "Collision! Ida’s 2 on beat 1 and Otto’s 2p on beat 1 both need Ida on beat 3."
  put(tab, 3, "Pass 1")
  expect tab.texts(css(".hand.collides")) == ["2", "2p", "1p"]
  expect remark(tab).ends_with("on beat 1 and Otto’s 1p on beat 2 all need Ida on beat 3.")
  tab.click("Erase")
  put(tab, 0, "Pass 1")
  expect tab.count(css(".collides, .crowded")) == 0
}

test "a collision with a spectator's toss highlights the toss" {
  tab = open_tab("/")
  put(tab, 1, "Throw 2")
  expect tab.count(css(".arc.collides")) == 1 and tab.count(css(".toss.collides")) == 1
  expect remark(tab)
    == "Collision! Otto’s 2 on beat 1 and the tossed teapot both need Otto on beat 3."
}

test "a throw that would lose its prop says why" {
  tab = open_tab("/")
  put(tab, 0, "Throw 1")
  expect remark(tab) == "Ida’s 1 on beat 1 hits the floor, because Ida rests on beat 2."
  put(tab, 6, "Throw 3")
  expect remark(tab) == "Ida’s 3 on beat 4 is still in the air when the curtain falls."
  expect tab.texts(css(".hand.falls")) == ["1", "3"] and tab.count(css(".arc.falls")) == 2
}

test "the right chart wins, and can't then be spoiled" {
  tab = open_tab("/")
  solve_first_act(tab)
  expect remark(tab).starts_with("Bravo!")
  expect tab.is_visible(role(:img, "Otto on beat 5 holds the ring"))
  expect tab.is_visible(role(:img, "Ida on beat 6 holds the teapot"))
  expect tab.is_disabled("Erase")
}

test "the steps in README.md solve the first act" {
  tab = open_tab("/?act=street-1")
  for (hand, number) in [(5, "1p"), (1, "2p"), (0, "1p"), (4, "2"), (3, "3"), (6, "2")] {
    put(tab, hand, css(".numbers button", text: number))
  }

  expect remark(tab).starts_with("Bravo!")
}

test "a chart that can be juggled but breaks a clue doesn't win" {
  tab = open_tab("/")
  put(tab, 0, "Throw 2")
  put(tab, 1, "Throw 1")
  put(tab, 3, "Throw 3")
  put(tab, 4, "Throw 2")
  put(tab, 5, "Pass 1")
  put(tab, 6, "Throw 2")
  expect remark(tab) == "That can be juggled, but it isn’t the act in the clues."
}

test "every change can be undone, and writing a throw twice is one change" {
  tab = open_tab("/")
  put(tab, 0, "Pass 1")
  put(tab, 1, "Pass 2")
  tab.click("Pass 2")
  tab.click("Start over")
  expect cells(tab) == ["", "", "", "", "", ""]
  tab.click("Undo")
  expect cells(tab) == ["1p", "2p", "", "", "", ""]
  tab.click("Undo")
  expect cells(tab) == ["1p", "", "", "", "", ""]
  tab.click("Redo")
  expect cells(tab) == ["1p", "2p", "", "", "", ""]
  put(tab, 3, "Throw 3")
  expect tab.is_disabled("Redo")
}

test "the rules are beside the smaller acts, and in the help everywhere" {
  tab = open_tab("/")
  expect tab.count(css("aside li")) == 4
  tab.visit("/?act=hall-1")
  expect tab.count(css("aside li")) == 0
  tab.click("How to play")
  expect tab.count(css("dialog li")) == 4 and tab.is_visible("Follow the throw")
  tab.press("2")
  tab.press("escape")
  expect tab.count(css("dialog")) == 0 and cells(tab)[0] == ""
}

test "the help explains the pencil, the routes and Swap, and lists the pencil's keys" {
  tab = open_tab("/")
  tab.click("How to play")
  expect tab.texts(css("dialog h3"))[2..] == ["Taking notes", "Routes and hints", "Swapping a prop"]
  expect tab.is_visible("Pencil on or off") and tab.is_visible("Pencil in the next prop")
}

test "on a phone, the page doesn't scroll sideways, and the chart and its pad stay in view" {
  tab = open_tab("/?act=circus-1")
  tab.resize(390, 760)
  expect not tab.overflows_horizontally(css("html")) and not tab.overflows_horizontally(css(".pad"))
  expect tab.overflows_horizontally(css("#chart"))
  desk = tab.bounding_box(css(".desk"))
  expect desk.y > 300.0 and desk.y + desk.height <= 761.0
}

test "a double click on the winning number doesn't skip to the next act" {
  tab = open_tab("/")
  tab.resize(390, 760)
  nearly_solve_first_act(tab)
  number = tab.bounding_box("Throw 2")
  tab.double_click("Throw 2")
  expect remark(tab).starts_with("Bravo!")
  button = tab.bounding_box("Next act")
  expect button.x < number.x + number.width / 2.0 < button.x + button.width
  expect button.y < number.y + number.height / 2.0 < button.y + button.height
}

test "random clicking never breaks the page" {
  set_time_limit(120s)
  tab = open_tab("/")
  tab.set_frame_rate(10)
  tab.run_random_steps(80)
}
