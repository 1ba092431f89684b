import test_tabs { css, open_tab, wait }
import ../page_helpers { a1_mill, b2_mill, click_all, play_for, purse }

with test_tabs

test "a mill shows its lift, and why it isn't working" {
  tab = open_tab("/")
  tab.click(a1_mill)

  // The field's water is at -93 and the basin's at -50. The cap is still a point off the wind.
  expect tab.texts(css(".inspector dd, #work")) == ["Lifting 6 units an hour.", "43 of 100 cm"]
  tab.click("Face north")
  expect tab.is_visible("Standing still, out of the wind.")
  tab.click("Braked")
  expect tab.is_visible("Standing still, with the brake on.")
}

test "a mill at full sinks its field, and a gentle one doesn't" {
  setting = each("Full", "Gentle")
  tab = open_tab("/")
  click_all(tab, [b2_mill, "Braked", a1_mill, "Hire a miller ƒ40", setting, "Play"])
  wait(30s)
  tab.click("Field A1")
  expect (tab.texts(css(".inspector dd"))[3] == "0 cm") == (setting == "Gentle")
  expect tab.has_text(css(".inspector"), "the peat is shrinking") == (setting == "Full")
  expect tab.count(css(".sinking")) == (if setting == "Full" { 3 } else { 0 })
}

test "a miller is paid once, and follows the wind" {
  tab = open_tab("/")
  click_all(tab, [a1_mill, "Hire a miller ƒ40", "Play"])
  wait(40s)
  expect purse(tab) == "170 guilders"
  expect tab.texts(css(".rose [aria-pressed=true]")) == ["W"] and tab.is_disabled("Face north")
}

test "pulling a mill down gives half its price back" {
  tab = open_tab("/")
  click_all(tab, [a1_mill, "Pull down +ƒ30"])
  expect purse(tab) == "240 guilders"
  expect tab.count(css(".map .mill")) == 2 and tab.is_visible("Molenwaard")
}

test "a gentle mill waits at 30 units, where a full one goes on, and each setting is explained" {
  tab = open_tab("/")
  click_all(tab, ["Ditch ƒ5", "Field A1", "Town A2", a1_mill, "Hire a miller ƒ40", "Gentle"])
  play_for(tab, 2)
  tab.click("Field A1")
  expect tab.texts(css(".inspector dd"))[0] == "30 units"
  tab.click(a1_mill)
  said = css("#work, .inspector .muted")
  expect tab.texts(said)
    == ["Waiting for more water.", "Stops before the land beside it is parched."]
  tab.click("Full")
  expect tab.texts(said)
    == ["Lifting 12 units an hour.", "Pumps all that it can, even if that parches the peat."]
  tab.click("Braked")
  expect tab.texts(said) == ["Standing still, with the brake on.", "Pumps nothing."]
}
