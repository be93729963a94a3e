import test_tabs { css, open_tab }
import ./composer
import ./player { cell, put, remark, solve_first_act, type_chart }
import ./reader
import ./venues { Venue }

with test_tabs

test "each prop is listed with its clues" {
  tab = open_tab("/")
  expect tab.texts(css("h3")) == [
    "Ring starts with Ida on beat 1",
    "Club starts with Otto on beat 1",
    "Teapot tossed to Otto on beat 3",
  ]
  expect tab.texts(css(".open .sentence")) == [
    "The club never flew higher than 2.",
    "The club was with Ida in the finale.",
    "The teapot was thrown by Ida just once.",
  ]
}

test "a clue is crossed as soon as it's broken, and ticked when its prop is home" {
  tab = open_tab("/")
  put(tab, 1, "Pass 3")
  expect tab.texts(css(".broken .sentence")) == ["The club never flew higher than 2."]
  tab.click("Pass 2")
  expect tab.count(css("li.open")) == 3
  put(tab, 4, "Pass 2")
  expect tab.texts(css(".kept .sentence")) == ["The club never flew higher than 2."]
  expect tab.texts(css(".broken .sentence")) == ["The club was with Ida in the finale."]
  solve_first_act(tab)
  expect tab.count(css("li.kept")) == 3
}

test "a prop's clues lose their ticks while another throw collides with its last catch" {
  tab = open_tab("/")
  put(tab, 1, "Pass 2")
  put(tab, 4, "Throw 2")
  put(tab, 5, "Pass 2")
  expect tab.texts(css(".hand.collides")) == ["2", "2p"]
  expect tab.texts(css(".kept .sentence, .tally")) == []
  expect tab.texts(css(".broken .sentence")) == ["The teapot was thrown by Ida just once."]
  tab.click("Erase")
  expect tab.texts(css(".kept .sentence"))
    == ["The club never flew higher than 2.", "The club was with Ida in the finale."]
}

test "a prop that flies past the end isn't counted as being in the finale" {
  tab = open_tab("/")
  put(tab, 1, "Pass 2")
  put(tab, 4, "Throw 1")
  put(tab, 6, "Throw 3")
  expect remark(tab).ends_with("is still in the air when the curtain falls.")
  expect tab.texts(css("li:has(.tally)")) == []
}

test "a kept clue is drawn with a tick, and a broken one with a cross" {
  tab = open_tab("/")
  put(tab, 1, "Pass 2")
  put(tab, 4, "Pass 2")

  // The tick is one line with a bend, and the cross begins with a diagonal.
  expect tab.attribute(css(".kept .mark path"), "d") == "M20 6 9 17l-5-5"
  expect (tab.attribute(css(".broken .mark path:first-child"), "d") else "").starts_with(
    "M18 6 6 18"
  )
  expect tab.name_of(css(".kept .mark")) == "kept" and tab.name_of(css(".broken .mark")) == "broken"
}

test "a clue shows its count so far" {
  tab = open_tab("/")
  put(tab, 5, "Pass 1")
  expect tab.texts(css(".tally")) == []
  put(tab, 6, "Throw 3")
  expect tab.texts(css(".tally")) == ["1 of 1"]

  // Here the club was thrown three times.
  tab.visit("/?act=street-3")
  put(tab, 1, "Pass 1")
  expect tab.texts(css(".tally")) == ["1 of 3"]
}

test "the prop in the selected cell is picked out" {
  tab = open_tab("/")
  tab.click(cell(5))
  expect tab.texts(css(".in-hand h3")) == ["Teapot tossed to Otto on beat 3"]
  tab.click(cell(6))
  expect tab.count(css(".in-hand")) == 0
}

test "at each venue, the sentences on the page lead to one chart, and it wins" {
  set_time_limit(120s)
  for venue in Venue.all {
    tab = open_tab("/?act={venue.name}-9999")
    sentences = tab.texts(css(".sentence"))
    charts = reader.charts_that_fit(composer.compose(venue, 9999).act, sentences)
    expect charts.size == 1
    type_chart(tab, charts[0])
    expect remark(tab).starts_with("Bravo!") and tab.texts(css(".kept .sentence")) == sentences
    tab.close()
  }
}
