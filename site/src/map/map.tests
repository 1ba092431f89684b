import test_tabs { BrowserTab, css, open_tab, wait }
import ../page_helpers {
  a1_mill, b1_mill, b2_mill, click_all, first_mills, hire_millers, open_game, store_game,
}
import ../rules/game { Game }
import ../rules/game_helpers { mixed_farm, play_until, wait_until }

with test_tabs

fn has_flag(tab: BrowserTab, mill: Str, text: Str) -> Bool {
  expect tab.is_visible(mill)
  tab.texts(css("[data-mill='{mill}']")).has(text)
}

test "a mill asks to be turned, and works once it has swung into the wind" {
  tab = open_tab("/")
  expect tab.texts(css(".flag")) == ["Turn me", "Turn me", "Turn me"]
  expect tab.count(css(".mill.turning")) == 0
  tab.click(a1_mill)
  expect tab.count(css(".flag")) == 2 and tab.count(css(".mill.racing")) == 0
  tab.click("Play")
  wait(900ms)
  expect tab.attribute(css(".mill.racing"), "aria-label") == a1_mill
}

test "the mills ask again when the wind shifts" {
  tab = open_tab("/")
  tab.press_in(a1_mill, "enter")
  expect tab.count(css(".flag.warning")) == 2
  expect tab.texts(css("#wind")) == ["Fresh breeze from the south"]
  tab.click("Play")
  wait(20s)
  expect tab.texts(css("#wind")) == ["Fresh breeze from the east"]

  // The other two mills have faced east all along.
  expect tab.count(css(".flag.warning")) == 1
  expect has_flag(tab, a1_mill, "Turn me")
}

test "a ditch's arrow points downhill" {
  tab = open_tab("/")

  // The ground is at -58 in A1, -62 in A2, -70 in C1 and -88 in D1.
  for run in ["A1 to A2", "C1 to D1"] { expect tab.count(css("[data-run='{run}']")) == 1 }
  expect tab.count(css("[data-run='A2 to A1']")) == 0
}

test "fields that nothing drains are drawn flooded after a storm" {
  tab = open_tab("/")
  expect tab.count(css(".flood")) == 0
  tab.click("Play")
  wait(1m)
  expect tab.count(css("#land-20 .flood")) == 1
}

test "the arrows of a ditch, a mill and the wind are each turned the right way" {
  tab = open_tab("/")
  expect (tab.attribute(css("[data-run='A1 to A2']"), "transform") else "").ends_with("rotate(90)")
  expect tab.count(css(".mill > g[transform$='rotate(270)'] .race")) == 3

  // The vane's arrow is drawn pointing south, and a south wind blows to the north.
  expect tab.attribute(css(".wind-vane path"), "transform") == "rotate(180)"
}

test "a mill stalls when nothing empties its basin, and starts again when the next mill does" {
  tab = open_tab("/")
  click_all(tab, [b1_mill, "Braked", b2_mill, "Hire a miller ƒ40", "Play"])

  // The rain keeps raising the field's water, so the stall doesn't last until that has stopped.
  wait(13s)
  expect has_flag(tab, b2_mill, "Stalling") and tab.is_visible("Stalled: the lift is over 100 cm.")
  expect tab.count(css(".mill-side .stalled")) == 1
  click_all(tab, [b1_mill, "Full", b2_mill])
  expect not tab.has_text(css("#work"), "Stalled") and tab.count(css(".mill-side .stalled")) == 0
}

test "each crop has a shape of its own, and a plan is marked until it's sown" {
  set_time_limit(120s)
  var game = mixed_farm()
  play_until(edit game, 1)
  tab = open_game(game)
  kinds = [css(".crop .grain"), css(".crop .hay"), css(".crop .tulips"), css(".plan-mark")]
  expect kinds.map(kind => tab.count(kind)) == [15, 2, 0, 11]
  expect tab.name_of(css("#plan-7")) == "Tulips planned for B2"
  expect tab.count(css("#plan-7 .tulips, #plan-20 .hay")) == 2
  play_until(edit game, 97)
  store_game(tab, game)
  expect kinds.map(kind => tab.count(kind)) == [4, 4, 9, 0]

  // None has grown a sack yet, so they're all drawn at one size.
  shapes = [12, 14, 7].map(id => tab.attribute(css("#land-{id} .heads"), "d") else "")
  expect Set.of(shapes).size == 3
  click_all(tab, ["Field B2", "Plan Grain"])
  expect tab.name_of(css(".plan-mark")) == "Grain planned for B2"
}

test "drowned tulips are drawn dead until the harvest" {
  var game = Game(:molenwaard)
  game.give(:plan(20, :tulips))
  tab = open_tab("/")
  for (hour, dead) in [(1, 0), (95, 1), (96, 0)] {
    wait_until(edit game, hour)
    store_game(tab, game)
    expect tab.count(css(".crop.drowned")) == dead
  }
}

// Starts the clock on Molenwaard with a miller at each mill, and with the mill from A1 chosen.
fn play_with_millers() -> BrowserTab {
  tab = open_tab("/")
  hire_millers(tab, first_mills.reversed())
  tab.click("Play")
  wait(100ms)
  tab
}

test "a stall is flagged for six hours more, but the panel, sails and section show the coming hour" {
  set_time_limit(120s)
  tab = play_with_millers()
  for hour in 0..=56 {
    is_stalled = hour is 13 | 15 | 56
    expect has_flag(tab, a1_mill, "Stalling") == (is_stalled or 13 <= hour <= 21)
    expect tab.has_text(css("#work"), "Stalled") == is_stalled
    expect tab.count(css(".mill-side .stalled")) == (if is_stalled { 1 } else { 0 })
    expect tab.count(css(".mill.chosen.turning")) == tab.count(css("#work", showing: "Lifting"))
    wait(800ms)
  }
}

test "a mill that's built where one had stalled has no past stalls, and nor has a new game's" {
  set_time_limit(120s)
  tab = play_with_millers()
  wait(800ms * 16)
  tab.click("Pause")
  expect tab.texts(css(".flag")) == ["Stalling"]
  steps: List<Str> = each(
    ["Pull down +ƒ30", "Mill ƒ60", "Field A1", "Gate basin"],
    ["New game", "Start Molenwaard", a1_mill],
  )
  click_all(tab, steps)
  expect not has_flag(tab, a1_mill, "Stalling") and not has_flag(tab, a1_mill, "Turn me")
}

test "another tab flags the same past stalls, unless the mill needs turning" {
  set_time_limit(120s)
  first = open_tab("/")
  second = open_tab("/")
  click_all(first, [b1_mill, "Braked", b2_mill, "Play"])
  wait(13s)
  click_all(second, [b1_mill, "Full", b2_mill])
  expect not second.has_text(css("#work"), "Stalled")
  expect has_flag(first, b2_mill, "Stalling") and has_flag(second, b2_mill, "Stalling")
  second.click("Face north")
  expect has_flag(first, b2_mill, "Turn me") and not has_flag(first, b2_mill, "Stalling")
}

test "the gate is drawn shut at high tide, and open once the sea is under the basin" {
  tab = open_tab("/")
  tab.click("Play")
  wait(3400ms)
  expect tab.count(css(".map .gate.open")) == 0
  wait(800ms)
  expect tab.count(css(".map .gate.open")) == 1
}
