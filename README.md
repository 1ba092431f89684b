# Below the Sea

Below the Sea is a game about keeping sunken fields dry with chains of windmills. Your town lies on
peat behind a sea wall, and you have eight years to feed it. Parched fields can yield the most, but
parched peat sinks for good, and a mill can only lift water one meter. After the eighth storm, a cross
section shows your harvests and how far the land fell. A game takes about ten minutes.

## Starting the game

The game is a web page of HTML and SVG, written in Stet. It needs Node 22.15 or later. Stet's pages are
experimental, and this one has only been tried in Chromium. Run this command in the project's folder,
and open the address that it prints.

    stet run --watch

## Playing

The page opens on the district of Molenwaard, with 210 guilders (ƒ) and the clock stopped. You can give
orders at any time, whether or not the clock is running.

- **Click a mill** to turn it into the wind. Its panel sets how hard it pumps, or hires a miller.
- **Build** mills, holding basins and ditches until every field has a way to the gate basin, whose gate
  opens by itself at low tide.
- **Plan each field's crop** in its panel, or pick a crop beside the building tools (keys 1 to 3) and
  click one field after another.
- **Undo** a slip with the button beside the tools, or the key U.
- **Press Play,** and follow the advice above the map. Help, in the top bar, lists the keys.

### A first year

If you've played before, begin with "New game", which is the map in the top bar, and "Start Molenwaard".

1. Click each of the three mills, and then "Hire a miller ƒ40" in its panel. That leaves 90 guilders.
2. Click "Tulips ƒ20", and then the fields A1, A3, A4 and A5, which those mills keep dry.
3. Click "Hay ƒ2", and then the fields D1, D2, D3, D4 and D5, which nothing drains. Click "Done".
4. Click "Play". The first hour spends all 90 guilders on seed.

After about 77 seconds the game pauses, and says "Harvest 1: 218 sacks, which earned ƒ218." The top bar
says "Sunk 7 cm, limit 15", since mills at Full parch the peat. For the second year, try setting them to
Gentle, and spend the harvest on a basin and mills for rows C and D.

## What's proved, and what's only tested

The proofs cover every hour that's played, every order that's given and every undo. An undo doesn't
count as an order here, since it can make a basin a field again, and put grain in place of a crop that
missed its sowing.

### The four rules of SPEC.md

- **All water is accounted for, in whole units.** The water at the start, plus rain and seepage, always
  equals what's stored plus what's been discharged. Each plot's water changes by exactly its rain, its
  seepage, and what crossed its borders or left by the gate. No plot holds less than none, and no order
  moves water.
- **A mill stalls when the lift exceeds its limit.** It stalls exactly when the lift is over 100 cm as
  it comes to pump, and then no water goes up there. No unit is ever lifted more than 100 cm.
- **The gate lets water out only when the sea is lower.** Water leaves exactly when the sea is lower
  than the gate basin and the basin isn't empty. The gate never lets water in, or drains the basin
  below the sea.
- **Sunken land never rises.** No hour raises any ground, and no order changes its height.

### What else is proved

- **Water.** A mill that hasn't stalled pumps just when its brake is off, it faces the wind or is one
  point off, and it has water that it may draw and room to pour it. At Gentle it doesn't pump its own
  field down to parched. Water that isn't pumped runs only downhill, at the rate given below, and
  never through a bank. The flows that are worked out for the coming hour are the ones that happen.
- **Land.** Every fourth hour, all parched peat sinks a centimeter, and no other land does. Each harvest
  records how far each plot has fallen. No hour or order makes a basin a field again.
- **Crops.** Each field is sown with its plan if those before it have left enough in the purse, which
  falls by just that seed's price. Crops grow only on fields, by the table below, and a harvest takes
  the sacks of the crop that was sown. No hour changes a plan, only a year's first hour buys seed or
  changes a field's crop, and no order swaps a crop or revives drowned tulips. A harvest records what
  each crop would have given on each field, unless its year began before there were crops. No rule for
  how water moves, or for which land sinks, depends on a crop or a plan.
- **Money.** Each hour that leaves the town flooded takes two guilders from that year's harvest, while
  any is left. Building a mill and pulling it down can't make a profit. Even with Undo, the purse is
  never negative, and never holds more than its start, its harvests and salvage could have brought.
- **Orders.** An order changes no plot, crop or plan, except the one field that it makes a basin or the
  one plan that it sets, and a refused order changes nothing. No order moves the clock, forgives a
  flooded hour or changes a past harvest. Nothing changes the sacks that a game needs, and a new mill
  never inherits an old one's past stalls.
- **Undo.** The last building order that was accepted stays on offer until it's undone, 12 hours have
  been played or the game is over. An undo returns the order's price and puts back what it changed, with
  the exceptions under "Undo" below. No other plot, mill or ditch changes, and nor do the water, the
  ground's height, the clock, the floods or past harvests. It's refused only when the purse can't hand
  back a mill's salvage, and then nothing changes. Any building order that's accepted can be undone at
  once, which leaves the game just as it was. The offer has no effect on what an hour or an order does.
- **The warning on sinking.** There's a warning whenever peat is sinking, it's about just that peat, and
  the advice is never "All is well" then. A mill that the warning names is at Full, and a ditch that it
  names is there to be dammed.
- **Saves.** A game that's really played, undos included, meets every condition under "Saving" below
  but the last.

### What's only tested

The proofs are about one game, and say nothing of the page that draws it, runs its clock, or replaces it
with a new or saved one. They take the weather, and the way that each mill faces, as given. They don't
rule out a panic, so it's only tested that play has none.

- **Water.** Tests cover the weather, how much a working mill lifts, how much passes an open gate, how a
  mill swings round, which plots are neighbors, and that sinking turns a ditch round.
- **Orders.** Tests cover which orders are accepted, what they build and what they cost. Undo's proofs
  share the code's prices, and its two helpers that say which plots a border lies between.
- **Undo.** Tests show that a reload, a new game or another tab ends the offer, and what a late undo does
  to past stalls.
- **Crops.** Tests cover the cost that's shown for the plans and the count of fields that went short, and
  show that whole games with different crops have the same water and land, hour by hour.
- **Advice.** The warning's choice of cure is compared with a slow model. Tests cover which mills are
  flagged as stalling, and all the other advice.
- **Scores.** Tests cover the stars, the best scores and the goal that an old save gets, and show that
  each district can be won.
- **Saves.** Tests show that real play stays far under the limit on the water that has come in.
- **The page.** Tests cover saving, sharing a game between tabs, the pauses, the keys, where messages
  stand, the first year above, and all else that the page draws and does. Coming Back to a page that the
  browser has frozen was only tried by hand, and the page's looks were checked by eye.

## The rules in full

### Goals

| District | Guilders at the start | Sacks needed | Limit on the land's average fall |
|-|-|-|-|
| Molenwaard | 210 | 1,850 | 15 cm |
| Diepmeer | 360 | 1,700 | 12 cm |
| Veenhoek | 350 | 1,800 | 10 cm |

- You earn a star for bringing in the sacks, one for keeping the fall within its limit, and one for never
  flooding the town. The last two count only if you earn the first.
- Each district keeps its best score, which is ranked by stars and then by sacks, whichever goal it was
  played for. A district always has the same weather, so its scores can be compared.

### Time

- Each season is told as one day with two tides, so a year is 96 hours. A game always runs for its eight
  years.
- The game pauses after each harvest, unless that checkbox is cleared. Another checkbox has it pause when
  the wind shifts and mills need turning. Both choices, and the speed, last until the page is reloaded.
- Leaving or hiding the page, however briefly, pauses the game at the hour that it had reached, until
  Play is pressed.

### Water

- A unit of water is a centimeter over one field. Nothing evaporates, and the sea wall never breaks.
- In an hour the gate opens first, then the borders take turns from the sea inland, and then rain and
  seepage come in.
- Water runs downhill at one unit an hour for every 3 cm that it can drop. Where there's no ditch, even
  beside a mill, it has to rise over the bank first, and then spills into the next plot.
- A mill does half its work one point off the wind, and none at two. A miller keeps it in the wind.
- At Full a mill pumps all that it can, and when it's Braked it pumps nothing. At Gentle it leaves 30
  units in the land that it draws from, which spares only that one plot.

### Land

| Parched | Moist | Soggy | Flooded |
|-|-|-|-|
| 0 to 24 units | 25 to 60 units | 61 to 80 units | 81 units or more |

- Parched peat sinks a centimeter every fourth hour, and that includes the town's. Clay doesn't sink. A
  basin never counts as parched, however empty it is, so it doesn't sink either.
- A flooded town costs two guilders an hour, out of that year's harvest.

### Building

| Building order | Price |
|-|-|
| Build a mill | ƒ60 |
| Make a field a holding basin | ƒ25 |
| Dig a ditch, or dam one | ƒ5 |
| Hire a miller | ƒ40 |
| Pull down a mill | ƒ30 is paid to you, as salvage |

- Turning a mill, setting one and planning a crop are free, and aren't building orders.
- A mill stands between two neighbors, and has to pour into a basin.
- A field that's made a basin loses its ditches, its crop and its plan, with no refund for the seed. Only
  Undo makes it a field again.

### Crops

This table gives growth in an hour. Growth never falls below zero, and 24 makes a sack, which sells for a
guilder. Drowned tulips lose all their growth, and grow no more that year.

| Crop | Seed, per field per year | Parched | Moist | Soggy | Flooded |
|-|-|-|-|-|-|
| Grain | free | 5 | 3 | 1 | −4 |
| Hay | ƒ2 | 1 | 2 | 4 | 1 |
| Tulips | ƒ20 | 8 | 5 | −8 | drowned |

- Every field has a plan, at first grain, which lasts from year to year. It can be changed until the game
  ends. While a sowing remains, the page shows what the plans would cost, marked if that's more than the
  purse.
- Seed is bought and sown as each year's first hour is played, so a later change of plan waits for next
  year. Fields are served from A1 to A5, then B1, and on to D5. One whose seed the purse can't pay for
  gets grain and keeps its plan, later ones are still served, and a message counts those that went short.
- Until the sowing nothing is growing, and a field's panel says so. The map then shows last year's crop
  faintly, or grain in year 1. It marks any plan that differs from the crop that it shows.
- Once a whole year has been played, a field's panel gives the sacks that each crop would have yielded
  there last year. Seed isn't taken off.

### Undo

- Undo takes back the last building order. Free orders and refused ones leave that on offer.
- The offer lasts until 12 more hours have been played. It works once, with no redo, and doesn't bring
  back an earlier order's offer. An undo is saved, but the offer isn't, so it also ends with a reload, a
  new game, the last harvest, or another tab taking the game over.
- What the order changed is put back, and so is its whole price. So a basin or a miller that's undone in
  time costs nothing, however often you do it.
- A basin is a field again, with its crop, its plan and its ditches. If it missed a harvest, that crop is
  lost. If it missed a sowing, it grows grain that year, and no seed is bought. The message says so.
- A mill that was pulled down returns with its miller, setting, facing and past stalls, and the salvage
  is handed back. If a sowing has left too little in the purse for that, Undo says so and changes nothing.
- Undo neither pauses the clock nor winds it back. Water stays where it has run, and a mill stays as its
  miller turned it. For the hours that a field was a basin it hasn't sunk, and its crop hasn't grown,
  rotted or drowned, in the harvest or in last year's comparison.
- An undo drops a half-made order's first click, and leaves the tool in hand.

### Advice and warnings

- The advice counts a ditch as a way to the gate only if it could drain the land to below its ground.
- While any peat is sinking, a warning under the advice or a tool's prompt names the plots, three at
  most. It gives one cure, the first of these that applies to any sinking plot. "Joined" means by one
  ditch or a run of them.
  1. Set a mill to Gentle, if it's at Full and draws from that plot or from one joined to it, and not
     from a basin.
  2. Dam a ditch, if it leads from that plot, or a parched one joined to it, to a plot that isn't
     parched and whose water stands lower.
  3. Wait for water to come back.
- A mill is flagged "Stalling" if it stalls in the coming hour, or stalled in any of the last six hours
  played, and the advice counts the same mills. "Turn me" comes first. A new mill or a new game has no
  past stalls. They're saved with the game, so that every tab flags the same mills.
- "New game" opens at its top, with no button focused. If starting would give up a game, its warning
  stays in view however the dialog is scrolled. Messages are hidden for that time, so that they can't
  cover it.

### The map and the controls

- The mills' sails and panels, the arrows and the cross section show what will happen in the coming hour,
  so they answer an order while the game is paused.
- Names, plans' marks and flags are drawn over the mills. A flag stands aside if it would cover other
  writing, and a line ties it to its mill. A click anywhere on the name "Gate basin" counts as one on
  that basin.
- The tools stay along the bottom, with messages above them, in a window that's 1,000 pixels wide or
  less, or under 800 high, or under 900 high if it's a touch screen or under 1,280 wide. In a larger one
  they lie on the map, with messages below them.
- Messages stand side by side where there's room, and to the left of any panels beside the map. None
  covers Undo or a tool, in any window of at least 320 by 375 pixels.
- Shortcuts go by the letter that's typed, and not by the key's place on the keyboard. One that's held
  acts once, until it's released and pressed again. Only T repeats, and goes on to the next mill each
  time.

### Saving

- The game is saved in the browser as you play, though a browser that's killed may lose the last minute.
- Tabs share one game, and the last to save wins. A game that's open goes on without a word if its save
  is removed or can't be read.
- When the page opens on a save that it refuses, it says so and begins a new game. The message stays
  until it's dismissed, and doesn't stop play. The old text is kept in the browser, under `game.unread`,
  but the page can't bring it back.
- Each best score is judged alone. One that can't be read, or has negative sacks, is dropped without a
  word, and the others are shown and kept. One that couldn't be saved is tried again whenever the game
  changes.

A save is loaded if it meets all of these conditions, even if it has been edited.

- Its water book adds up, has no negative entry, and starts from the district's own water.
- Its land is the district's, each pair of neighbors has one border, and mills pour into basins.
- Its floods, crops and sinking lie between none and what its hours allow, and its record shows no land
  rising.
- Crops are growing only on its fields, only grain grows without a sowing, and each harvest agrees with
  that year's comparison, if it has one.
- Its past stalls are those of mills that stand, in hours that have been played.
- Its purse holds no more than its start, its harvests and salvage could have brought.
- No more than 1,000 units of water have come in for each hour played.

### Games from before there were crops

- Such a game has grain growing and planned everywhere. It keeps its goal, which is 1,300 sacks in
  Molenwaard, 1,400 in Diepmeer and 1,450 in Veenhoek.
- It has no comparison of crops until it has played a year from sowing to harvest.
- Its record doesn't say when a basin was made, so the report names no crop for such a plot's old years
  with no sacks.

## The code

    stet test       # runs the tests, of which those of layout and touch need Chromium
    stet prove      # proves the claims
    stet release    # writes the site to site/dist

### The rules, in site/src/rules

- polder.stet moves the water, with plot.stet, mill.stet and flow.stet.
- game.stet holds a game and what's always true of it, and takes the orders in order.stet. It has three
  parts. hour.stet plays an hour, take_back.stet undoes an order, and before_crops.stet has all that's
  different about an old save.
- harvest.stet has a year's record, stalls.stet has the mills' past stalls, and undo.stet keeps the offer
  to undo. save.stet loads a game. If you change a district's land, its old saves will be refused.
- advice.stet and sinking.stet choose the advice and the warning, and score.stet gives the stars.

laws.stet says what water may do in an hour, crop_laws.stet says how crops are sown and grow, and
undo_laws.stet says what an undo puts back. They look like copies of the code on purpose, as the other
spec functions and the tests' slow models do. They have their own numbers, so that one slip can't change
both sides, and to change such a rule you have to change both.

Each of SPEC.md's four rules is marked by a comment that begins "SPEC.md:". Those on the water book and on
sunken land are claims on `Polder`, and those on stalls and the gate are in laws.stet.

### The page, in site/src

- session.stet holds the game, saves it and runs its clock, and records.stet keeps the best scores.
- controls.stet holds the player's tool and selection, words.stet names things, and news.stet writes the
  messages about hours and undos.
- app.stet lays out the views, most of which are in map/, section/, panels/, report/ and dialogs/. Their
  styles are in site/styles, where tools.css alone places the tools and the messages.

The page uses Stet's look, icons, data table, dialogs, toasts, tabs, tooltips and shortcuts. It leaves
out extra/zoomable, since the map is a set of buttons that fits a laptop's screen whole, and on a
phone it only has to scroll sideways. The water book is two sums side by side, and not rows to sort,
so it isn't a data table.

### The tests

A file's tests are beside it, under the same name. In site/src, undo.tests and messages.tests each cover a
subject that spans several files. Shared helpers are in rules/game_helpers.tests, page_helpers.tests and
layout_helpers.tests.
