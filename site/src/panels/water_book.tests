import test_tabs { css, open_tab, wait }

with test_tabs

test "the book balances after the first shower and the first low tide" {
  tab = open_tab("/")
  figures = css(".water-book dd")
  expect tab.texts(figures) == ["1,100", "0", "0", "1,100", "855", "245", "0", "1,100"]
  tab.click("Play")
  wait(5s)

  // In six hours, 24 units fell in each of three, and one seeped into each of 20 plots. The gate
  // opened in the last, when its basin stood 12 cm above the sea.
  expect tab.texts(figures) == ["1,100", "72", "20", "1,192", "931", "213", "48", "1,192"]
}
