// Helpers that open the page, play it and read it back, for all its tests.
import json
import test_tabs { BrowserTab, css, open_blank_tab, role, wait }
import ./rules/game { Game }
import ./rules/save { from_save }

// The mills that Molenwaard starts with, by the plot that each drains.
pub const a1_mill = "Mill from A1 to the gate basin"
pub const b1_mill = "Mill from B1 to the gate basin"
pub const b2_mill = "Mill from B2 to B1"
pub const first_mills: List<Text> = [a1_mill, b1_mill, b2_mill]

// Opens the page in a browser where this text is the saved game.
pub fn open_save(text: Str) -> BrowserTab {
  tab = open_blank_tab()
  tab.store(:local, "game", text)
  tab.visit("/")
  tab
}

pub fn open_game(game: Game) -> BrowserTab { open_save(json.encode(game)) }

pub fn open_window(width: Int, height: Int, has_touch: Bool) -> BrowserTab {
  tab = open_blank_tab()
  if has_touch { tab.add_touch_screen() }
  tab.resize(width, height)
  tab.visit("/")
  tab
}

// Saves a game as another tab would, so a page that's open takes it up.
pub fn store_game(tab: BrowserTab, game: Game) { tab.store(:local, "game", json.encode(game)) }

pub fn saved_game(tab: BrowserTab) -> Game {
  from_save(tab.stored(:local, "game") else "") else panic("the game was saved")
}

pub fn purse(tab: BrowserTab) -> Text {
  [shown] = tab.texts(css("#purse")) else panic("the page has one purse")
  shown
}

pub fn ditches(tab: BrowserTab, id: Int) -> Int { tab.count(css("#land-{id} .ditch")) }

pub fn click_all(tab: BrowserTab, targets: [Str]) {
  for target in targets { tab.click(target) }
}

pub fn hire_millers(tab: BrowserTab, mills: [Text]) {
  for mill in mills { click_all(tab, [mill, "Hire a miller ƒ40"]) }
}

pub fn plan_fields(tab: BrowserTab, crop: Str, fields: [Str]) {
  tab.click(crop)
  for field in fields { tab.click("Field {field}") }
}

// Plays at 1×, and then pauses, unless a harvest has done that.
pub fn play_for(tab: BrowserTab, hours: Int) {
  tab.click("Play")
  wait(800ms * hours + 100ms)
  if tab.is_visible(role(:button, "Pause")) or not saved_game(tab).is_between_years() {
    tab.click("Pause")
  }
}
