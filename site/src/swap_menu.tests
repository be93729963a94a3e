// Most of these play the first act, whose chart is drawn in player.tests.
import random
import test_tabs { BrowserTab, css, open_tab, role, wait }
import ./props { Prop, spectators_props }
import ./player {
  cell, cells, drawings, is_in_window, is_pencilled, listed_routes, open_with_touch, press_each,
  put, remark, route_count, routes_of, solve_first_act,
}

with test_tabs

fn swap(tab: BrowserTab, thrown: Str, choice: Str) {
  tab.click("Swap the {thrown}")
  tab.click(choice)
}

fn title(tab: BrowserTab) -> Text { tab.texts(css("hgroup h2")).join("") }

test "only a tossed prop has a Swap, and its stand-in takes its place without beginning the act" {
  tab = open_tab("/")
  expect tab.count(css(".swap")) == 1 and drawings(tab, "main", :teapot) == 3
  swap(tab, "teapot", "Cake")
  expect title(tab) == "The Uninvited Cake" and tab.address().ends_with("?act=street-1")
  expect tab.texts(css("h3"))[2] == "Cake tossed to Otto on beat 3"
  expect tab.texts(css("article:last-child .sentence")) == ["The cake was thrown by Ida just once."]
  tab.click("Hint")
  expect remark(tab)
    == "Try each route for the cake. All that fit have the same throw from Otto on beat 3."
  expect listed_routes(tab) == ["1p 1", "1p 1p", "1p 2"]
  tab.click("Pencil")
  for place in [".stage", ".board", ".prop-row", ".portrait"] {
    expect drawings(tab, place, :cake) == 1
  }

  expect drawings(tab, "main", :teapot) == 0 and not tab.screen().lower_ascii().contains("teapot")
  expect tab.is_disabled("Undo") and tab.is_disabled("Start over")
  tab.click("Programme")
  expect tab.is_visible("Street Corner act 1, new")
}

test "a note follows its spectator through swaps, Undo and Redo" {
  tab = open_tab("/")
  tab.click("Pencil")
  put(tab, 6, "Pencil in the teapot")
  swap(tab, "teapot", "Fish")
  expect is_pencilled(tab, 6, :fish)
  expect routes_of(tab, "fish").size == 3 and routes_of(tab, "ring").size == 8
  expect routes_of(tab, "club") == ["1 1p 2", "2p 2"]
  tab.click("Undo")
  expect tab.count(css(".pencilled")) == 0 and drawings(tab, ".tossed", :fish) == 1
  tab.click("Redo")
  expect is_pencilled(tab, 6, :fish)
  swap(tab, "fish", "Teapot")
  expect is_pencilled(tab, 6, :teapot)

  // Nor does a swap lose a step that's waiting to be redone.
  tab.click("Undo")
  swap(tab, "teapot", "Hat")
  tab.click("Redo")
  expect is_pencilled(tab, 6, :hat)
}

test "Hint calls a wrong note by its new name, and removes it" {
  tab = open_tab("/")
  tab.click("Pencil")
  put(tab, 3, "Pencil in the teapot")
  swap(tab, "teapot", "Boot")
  tab.click("Hint")
  expect remark(tab) == "The boot never visits Otto on beat 2."
  tab.click("Erase it")
  expect tab.count(css(".pencilled")) == 0
}

test "a solved act stays solved, and the show juggles the stand-in" {
  tab = open_tab("/")
  solve_first_act(tab)
  swap(tab, "teapot", "Hat")
  expect remark(tab).starts_with("Bravo!") and tab.count(css("li.kept")) == 3
  expect tab.is_visible(role(:img, "Ida on beat 6 holds the hat"))

  // The show that the win began goes on. Just after beat 5, only the hat is in the air.
  wait(3520ms)
  expect tab.count(css(".rider")) == 1 and drawings(tab, ".rider", :hat) == 1
  wait(4s)
  pose = tab.attribute(css(".stage [data-prop=hat]"), "transform") else ""
  expect pose.starts_with("translate(-54.0 137.0)") and drawings(tab, ".stage", :hat) == 1
  tab.click("Programme")
  expect tab.is_visible("Street Corner act 1, solved")
}

test "a swap is saved with its act alone, outlasts Start over, and isn't in the address" {
  tab = open_tab("/")
  swap(tab, "teapot", "Cake")
  tab.click("Pencil")
  put(tab, 6, "Pencil in the cake")
  tab.reload()
  expect title(tab) == "The Uninvited Cake" and is_pencilled(tab, 6, :cake)
  tab.click("Start over")
  expect title(tab) == "The Uninvited Cake" and tab.count(css(".pencilled")) == 0
  expect title(open_tab(tab.address(), browser: "a friend's")) == "The Uninvited Teapot"
  tab.visit("/?act=circus-3")
  expect title(tab) == "Mind the Teapot!"
}

test "a swap alone doesn't make its act the one that a later visit resumes" {
  tab = open_tab("/?act=fair-1")
  put(tab, 0, "Throw 1")
  tab.click("Programme")
  tab.click("Street Corner act 1, new")
  swap(tab, "teapot", "Cake")
  tab.visit("/")
  expect tab.texts(css("hgroup p")) == ["Village Fair · Act 1"]
  tab.visit("/?act=street-1")
  expect title(tab) == "The Uninvited Cake"
}

test "each spectator's prop is swapped by itself, and the title follows the first" {
  tab = open_tab("/?act=fair-1")
  swap(tab, "umbrella", "Hat")
  expect title(tab) == "Whose Boot Is This?" and routes_of(tab, "hat").size == 4
  expect tab.texts(css("article:last-child .sentence")) == ["The hat was thrown by Otto just once."]
  swap(tab, "boot", "Fish")
  expect title(tab) == "Whose Fish Is This?" and routes_of(tab, "fish").size == 23
  expect tab.texts(css("h3"))[2..]
    == ["Fish tossed to Otto on beat 3", "Hat tossed to Ida on beat 5"]
}

test "picking another spectator's prop trades the two, and each spectator keeps their clues and notes" {
  tab = open_tab("/?act=fair-1")
  tab.click("Pencil")
  put(tab, 11, "Pencil in the umbrella")
  put(tab, 12, "Pencil in the boot")
  tab.click("Swap the boot")
  expect tab.texts(css("[role=menuitemradio]"))
    == ["Hat", "Umbrella trades places", "Teapot", "Fish", "Boot", "Cake"]
  expect tab.texts(css("[role=menuitemradio][aria-checked='true']")) == ["Boot"]
  tab.click("Umbrella trades places")
  expect tab.texts(css("h3"))[2..]
    == ["Umbrella tossed to Otto on beat 3", "Boot tossed to Ida on beat 5"]
  expect tab.texts(css("article:last-child .sentence"))
    == ["The boot was thrown by Otto just once."]
  expect is_pencilled(tab, 11, :boot) and is_pencilled(tab, 12, :umbrella)
}

test "a chart, a note and a star that were saved before there were swaps survive one" {
  tab = open_tab("/")
  chart = `[{"height":1,"is_pass":true},null,null,null,null,null,null,null,null,null,null,null]`
  rest = `"notes":{"street-1":[{"holds":[6,"teapot"]}]},"solved":["street-1"],"last_played":""`
  tab.store(:local, "progress", `{"charts":{"street-1":` + chart + `},` + rest + `}`)
  tab.reload()
  swap(tab, "teapot", "Cake")
  tab.reload()
  expect cells(tab) == ["1p", "", "", "", "", ""] and is_pencilled(tab, 6, :cake)
  tab.click("Programme")
  expect tab.is_visible("Street Corner act 1, solved")
}

test "a saved lineup that repeats a prop, or has a juggler's, is ignored, and the notes are kept" {
  tab = open_tab("/")
  swap(tab, "teapot", "Cake")
  tab.click("Pencil")
  put(tab, 6, "Pencil in the cake")
  saved = tab.stored(:local, "progress") else ""
  for damage in [`"cake",`, `"ring",`, ""] {
    tab.store(:local, "progress", saved.replace(`"hat",`, damage))
    tab.reload()
    expect title(tab) == "The Uninvited Teapot" and is_pencilled(tab, 6, :teapot)
  }
}

test "a hint, its list and a picked route stay with their spectator, even in a trade" {
  tab = open_tab("/?act=circus-3")
  tab.click("Hint")
  tab.click("5p")
  for (thrown, choice, now) in [("boot", "Hat", Prop.hat), ("fish", "Hat trades places", :fish)] {
    swap(tab, thrown, choice)
    expect remark(tab).starts_with("Try each route for the {now.name}.")
    expect route_count(tab) == "1 route fits the {now.name}." and listed_routes(tab) == ["5p"]
    expect tab.attribute(css(".route"), "stroke") == "{now.color}"
  }
}

test "a swap between the two presses of Hint renames the wrong note, which is still removed" {
  tab = open_tab("/")
  swap(tab, "teapot", "Cake")
  tab.click("Pencil")
  put(tab, 3, "Pencil in the cake")
  tab.click("Hint")
  swap(tab, "cake", "Boot")
  expect remark(tab) == "The boot never visits Otto on beat 2."
  tab.click("Erase it")
  expect tab.count(css(".pencilled")) == 0
}

test "the remarks name the stand-in, and its toss and arcs take its color" {
  tab = open_tab("/")
  put(tab, 5, "Pass 1")
  swap(tab, "teapot", "Fish")
  expect remark(tab) == "Otto on beat 3 passes the fish to Ida on beat 4."
  for line in [".toss", ".arc"] {
    expect tab.attribute(css(line), "stroke") == "{Prop.fish.color}"
  }

  put(tab, 1, "Throw 2")
  expect remark(tab)
    == "Collision! Otto’s 2 on beat 1 and the tossed fish both need Otto on beat 3."
}

type Move = swap | pencil | undo | redo

// The model knows a note only by its spectator. Village Fair act 1 has two.
test "whichever of two tabs swaps, both agree on who threw what, and no note or step is lost" {
  set_time_limit(120s)
  tabs = [open_tab("/?act=fair-1"), open_tab("/?act=fair-1")]
  tabs[0].press_in(cell(11), "n")
  var thrown: List<Prop> = [:boot, :umbrella], notes: List<Int?> = [none], at = 0
  var rng = random.new(1)
  for _ in 0..120 {
    who = rng.below(2)
    match Move.all[rng.below(Move.all.size)] {
      :swap => {
        thing = rng.below(spectators_props.size)
        wanted = spectators_props[thing]
        swap(
          tabs[rng.below(2)],
          thrown[who].name,
          css("[role=menuitemradio]:nth-child({thing + 1})"),
        )
        if thrown[1 - who] == wanted { thrown.reverse() } else { thrown[who] = wanted }
      }
      :pencil => {
        tabs[0].click("Pencil in the {thrown[who].name}")
        notes.truncate(at + 1)
        notes.push(if notes[at] == who { none } else { who })
        at += 1
      }
      :undo => {
        tabs[0].press("ctrl+z")
        at = max(0, at - 1)
      }
      :redo => {
        tabs[0].press("ctrl+shift+z")
        at = min(notes.size - 1, at + 1)
      }
    }

    expect tabs[0].is_enabled("Undo") == (at > 0)
      and tabs[0].is_enabled("Redo") == (at + 1 < notes.size)
    for tab in tabs {
      expect title(tab) == "Whose {thrown[0].title} Is This?"
      expect tab.name_of(cell(8)) == "Ida on beat 5 throws the {thrown[1].name}: blank"
      match notes[at] {
        some(noted) => expect is_pencilled(tab, 11, thrown[noted])
        none => expect tab.count(css(".pencilled")) == 0
      }
    }
  }
}

test "on a phone, the keyboard alone makes a swap, and writes nothing" {
  tab = open_tab("/?act=circus-3")
  tab.resize(390, 800)
  tab.focus("Routes for the fish")
  press_each(tab, "tab enter down enter")
  expect tab.is_focused("Swap the umbrella") and tab.is_disabled("Undo")
  expect cells(tab).join("") == "" and tab.count(css(".pencilled, .strikes")) == 0
  tab.press("h")
  expect route_count(tab) == "1 route fits the umbrella." and listed_routes(tab) == ["5p"]
}

test "no key reaches the chart from an open menu, where typing finds a prop and Escape leaves" {
  set_time_limit(120s)
  tab = open_tab("/")
  press_each(tab, "1 2 ctrl+z")
  before = tab.screen()
  for key in "2 p n o f h r left right up down backspace delete ctrl+z ctrl+shift+z".words() {
    for is_by_mouse in [false, true] {
      if is_by_mouse {
        tab.click("Swap the teapot")
      } else {
        tab.press_in("Swap the teapot", "down")
      }

      press_each(tab, "{key} escape")
      expect tab.screen() == before and tab.is_focused("Swap the teapot")
    }
  }

  press_each(tab, "space f i s h enter")
  expect title(tab) == "The Uninvited Fish" and tab.is_visible("Hint")
}

test "a finger makes a swap, from a menu that fits on a phone" {
  set_time_limit(120s)
  tab = open_with_touch("/?act=circus-3")
  for (width, height, thrown, wanted) in [
    (390, 800, Prop.boot, Prop.cake),
    (320, 640, :cake, :umbrella),
    (800, 390, :umbrella, :hat),
  ] {
    tab.resize(width, height)
    tab.tap("Swap the {thrown.name}")
    wait(1s)
    expect is_in_window(tab, css("[role=menu]"), width, height)
    tab.tap(wanted.title)
    wait(1s)
    expect tab.texts(css("h3"))[5] == "{wanted.title} tossed to Ida on beat 7"
    expect tab.is_disabled("Undo") and not tab.overflows_horizontally(css("html"))
  }
}
