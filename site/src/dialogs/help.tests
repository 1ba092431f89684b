import test_tabs { css, open_tab }

with test_tabs

test "the first screen and Help explain the crops" {
  tab = open_tab("/")
  expect tab.has_text(css(".first-steps"), "Choose crops.")
  tab.click("Help")
  expect tab.texts(css("dialog tr")) == [
    "Crop Seed Parched Moist Soggy Flooded",
    "Grain free 5 3 1 −4",
    "Hay ƒ2 1 2 4 1",
    "Tulips ƒ20 8 5 −8 drowned",
  ]
  expect tab.has_text(css("dialog"), "Seed is bought and sown in each year's first hour")
}
