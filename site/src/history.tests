import test_tabs { BrowserTab, css, open_tab }
import ./act { Height }
import ./player { cell, cells, press_each, put, strikes }

with test_tabs

test "Start over can be undone after another tab has played a different act" {
  one = open_tab("/?act=street-1")
  other = open_tab("/?act=fair-1")
  put(one, 0, "Pass 1")
  one.click("Start over")
  put(other, 0, "Throw 1")
  one.press("ctrl+z")
  expect cells(one) == ["1p", "", "", "", "", ""]
}

test "Start over can be undone after a look at another act" {
  tab = open_tab("/?act=street-1")
  put(tab, 0, "Pass 1")
  tab.click("Start over")
  tab.click("Programme")
  tab.click("Village Fair act 1, new")
  tab.back()
  tab.press("ctrl+z")
  expect cells(tab) == ["1p", "", "", "", "", ""]
}

test "Undo keeps an act's last 1,000 steps" {
  set_time_limit(120s)
  tab = open_tab("/")
  tab.press("3")
  for _ in 0..500 { press_each(tab, "1 2") }
  for _ in 0..999 { tab.press("ctrl+z") }
  expect cells(tab)[0] == "1"
  tab.click("Undo")
  expect cells(tab)[0] == "3" and tab.is_disabled("Undo")
}

type Move = write(height: Height) | strike | start_over | undo | redo | other_act
data Turn { is_second_tab: Bool, move: Move }
type Turns = List<Turn> where it.size <= 16

// The first two cells of a chart. Each tab writes in one of them, or strikes a 1 out of it.
data Circle { throw: Text = "", is_struck: Bool = false }
type Pair = List<Circle>

const blank: Pair = [Circle {}, Circle {}]

// Every version of an act's chart that one tab has been through, and which of them it's at.
data Versions { all: List<Pair> = [blank], at: Int = 0 }

// Returns the chart as the move leaves it.
fn Versions.play(edit self, shown: Pair, hand: Int, move: Move) -> Pair {
  is_as_left = @all[@at] == shown
  var changed = copy shown
  match move {
    :write(height) if height <= 3 => changed[hand].throw = "{height}"
    :strike if shown[hand].throw == "" => changed[hand].is_struck = not shown[hand].is_struck
    :start_over => changed = blank
    :undo if is_as_left and @at > 0 => {
      @at -= 1
      return @all[@at]
    }
    :redo if is_as_left and @at + 1 < @all.size => {
      @at += 1
      return @all[@at]
    }
    else => {}
  }

  if changed != shown {
    @all = if is_as_left { @all[..@at + 1] + [copy changed] } else { [shown, copy changed] }
    @at = @all.size - 1
  }

  changed
}

fn make(tab: BrowserTab, hand: Int, move: Move, number: Int) {
  match move {
    :write(height) => tab.press_in(cell(hand), "{height}")
    :strike => {
      tab.press_in(cell(hand), "n")
      press_each(tab, "1 n")
    }
    :start_over => if tab.is_enabled("Start over") { tab.click("Start over") }
    :undo => tab.press("ctrl+z")
    :redo => tab.press("ctrl+shift+z")
    :other_act => {
      tab.click("Programme")
      tab.click(css("[aria-label^='Street Corner act {number},']"))
    }
  }
}

test "a tab can undo and redo its work on any act, while the chart is as it left it" (
  turns: Turns,
) {
  set_time_limit(120s)
  tabs = [open_tab("/?act=street-1"), open_tab("/?act=street-1")]
  var numbers = [1, 1], charts = Map<Int, Pair>(), versions = Map<(Int, Int), Versions>()
  for turn in turns {
    who = Int(turn.is_second_tab)
    if turn.move == :other_act { numbers[who] = 3 - numbers[who] }
    make(tabs[who], who, turn.move, numbers[who])
    edit played = charts.get_or_insert(numbers[who], blank)
    played = versions.get_or_insert((who, numbers[who]), Versions {}).play(played, who, turn.move)

    for i, tab in tabs {
      shown = charts.get(numbers[i]) else blank
      own = versions.get((i, numbers[i])) else Versions {}
      is_as_left = own.all[own.at] == shown
      expect cells(tab)[..2] == shown.map(circle => circle.throw)
      for hand, circle in shown {
        expect (strikes(tab, hand) == ["1"]) == (circle.is_struck and circle.throw == "")
      }

      expect tab.is_enabled("Undo") == (is_as_left and own.at > 0)
      expect tab.is_enabled("Redo") == (is_as_left and own.at + 1 < own.all.size)
    }
  }
}
