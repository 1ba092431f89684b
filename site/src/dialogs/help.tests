import test_tabs { css, open_tab }
import ../page_helpers { click_all, purse }

with test_tabs

test "the first screen and Help explain the crops" {
  tab = open_tab("/")
  expect tab.has_text(css(".first-steps"), "Choose crops.")
  tab.click("Help")
  expect tab.texts(css("dialog tr")) == [
    "Crop Seed Parched Moist Soggy Flooded",
    "Grain free 5 3 1 −4",
    "Hay ƒ2 1 2 4 1",
    "Tulips ƒ20 8 5 −8 drowned",
  ]
  expect tab.has_text(css("dialog"), "Seed is bought and sown in each year's first hour")
}

test "Help explains Undo and gives its key, which does nothing while Help is open" {
  tab = open_tab("/")
  click_all(tab, ["Basin ƒ25", "Field C3", "Help"])
  expect tab.has_text(css(".undoing"), "It works once, until 12 more hours have been played")
  expect tab.texts(css("dialog dt"))[8] == "Undo" and tab.texts(css("dialog dl dd"))[8] == "U"
  tab.press("u")
  tab.click("Back to the polder")
  expect purse(tab) == "185 guilders" and tab.is_enabled("Undo")
}

test "Help says how far Gentle goes" {
  tab = open_tab("/")
  tab.click("Help")
  expect tab.has_text(css("dialog"), "Gentle spares only the mill's own plot")
}
