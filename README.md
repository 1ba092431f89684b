# Below the Sea

A game about keeping sunken fields dry with chains of windmills. Parched fields can yield the most,
but parched peat sinks for good, and a mill can only lift water one meter. After eight storms, a cross
section shows your harvests and how far the land fell.

It's a web page of HTML and SVG, written in Stet. Stet's pages are experimental, and this one has only
been tried in Chromium. It needs Node 22.15 or later, and the tests of its layout and touch need
Chromium.

    stet run --watch    # serves the page, and prints its address
    stet test           # runs the tests
    stet prove          # proves the claims
    stet release        # writes the site to site/dist

## How to play

- **Click a mill** to turn it into the wind. Its panel sets how hard it pumps, or hires a miller.
- **Build** mills, holding basins and ditches until every field has a way to the gate basin. A mill
  has to pour into a basin. The sea gate opens by itself at low tide.
- **Plan each field's crop** in its panel, or pick a crop beside the building tools (keys 1 to 3)
  and click one field after another.
- **Undo** a slip with the button beside the tools, or the key U.
- **Press Play.** A game takes about ten minutes at 1×, and you can build while it's paused.
- **Earn three stars** by bringing in enough sacks, keeping the land's average fall within a limit,
  and never flooding the town. The last two count only if you meet the first.

Help, in the top bar, has the details and the keys. The game is saved in the browser as you play,
with two limits:

- A browser that's killed may lose the last minute of play.
- Tabs share one game, and the last to save wins.

## Crops

This is growth in an hour. It never falls below zero, and 24 makes a sack, which sells for a guilder.

| Crop | Seed, per field per year | Parched | Moist | Soggy | Flooded |
|-|-|-|-|-|-|
| Grain | free | 5 | 3 | 1 | −4 |
| Hay | ƒ2 | 1 | 2 | 4 | 1 |
| Tulips | ƒ20 | 8 | 5 | −8 | drowned |

Drowned tulips lose all their growth, and grow no more that year. Crops never move water or land.

- **Plans.** Every field has a plan, at first grain, which lasts from year to year. Changing it is
  free until the game ends. A field that's made a basin loses its crop and plan, with no refund,
  unless that's undone.
- **Sowing.** Seed is bought and sown as each year's first hour is played, and a later change waits for
  next year. Fields are served from A1 to A5, then B1, and on to D5. One whose seed the purse can't pay
  for gets grain and keeps its plan, later ones are still served, and a message counts those that went
  short. While a sowing remains, the page shows what the plans would cost, marked if that's more than
  the purse.
- **After each harvest** the game pauses, unless its checkbox is cleared. Like the other checkbox and
  the speed, that choice lasts until the page is reloaded.
- **Until the sowing** nothing is growing, and a field's panel says so. The map shows last year's crop
  faintly, or grain in year 1, and marks a plan that differs from it.
- **Last year's comparison.** Once a whole year has been played, a field's panel gives the sacks that
  each crop would have yielded there. Seed isn't taken off.
- **Goals.** Molenwaard needs 1,850 sacks, Diepmeer 1,700 and Veenhoek 1,800.
- **A game that was saved before there were crops** has grain growing and planned everywhere, and keeps
  its goal of 1,300, 1,400 or 1,450 sacks. It has no comparison until it has played a year from sowing
  to harvest. Best scores are ranked by stars and then sacks, whichever goal they were played for.

## Undo

Undo takes back the last building order: building or pulling down a mill, making a basin, digging or
damming a ditch, or hiring a miller. Turning or setting a mill, planning a crop and refused orders
don't count, and leave it on offer.

- **The offer** lasts until 12 more hours have been played. It works once, with no redo, and neither
  pauses the clock nor winds it back. An undo is saved, but the offer isn't: it ends with a reload, a
  new game, the last harvest, or another tab taking the game over.
- **What the order changed is put back,** and so is its price. A basin is a field again, with its
  crop, its plan and its ditches. A mill that was pulled down returns with its miller, setting, facing
  and past stalls, and the salvage is handed back.
- **What the hours did stays done.** Water stays where it has run, a mill stays as its miller turned it,
  and nothing has grown on a field while it was a basin, in the harvest or in the comparison.
- **A basin that stood through a harvest or a sowing** is still made a field again, with its plan and
  its ditches, but you reap only what you sowed. If it missed the harvest, its crop is lost. If it
  missed the sowing, it grows grain that year, and no seed is bought. The message says so.
- **If the purse can't hand back the salvage,** since a sowing has spent it, Undo says so and changes
  nothing. That's the only order on offer that can't be taken back.
- An undo drops a half-made order's first click, and leaves the tool in hand.

## The warnings

- **Sinking peat.** While any peat is sinking, a warning under the advice or a tool's prompt names the
  plots, three at most, and the page never says "All is well". It gives one cure, the first of these
  that applies to any sinking plot. "Joined" means by one ditch or a run of them.
  1. Set a mill to Gentle, if it's at Full and draws from that plot or from one joined to it, and not
     from a basin. Gentle spares only the mill's own plot.
  2. Dam a ditch, if it leads from that plot, or a parched one joined to it, to a plot that isn't
     parched and whose water stands lower. A basin never counts as parched, however empty it is.
  3. Wait for water to come back.
- **A stall.** A mill is flagged "Stalling" if it stalls in the coming hour, or stalled in any of the
  last six hours played, and the advice counts the same mills. "Turn me" comes first. The mill's
  panel, its sails and the cross section show just the coming hour. A new mill or a new game has no
  past stalls. They're saved with the game, so that every tab flags the same mills.
- **A game to lose.** "New game" opens at its top, with no button focused. If starting would give up a
  game, its warning stays in view however the dialog is scrolled. Messages are hidden for that time,
  so that they can't cover it.
- **A refused save.** When the page opens on a save that it refuses, it says so and begins a new game.
  The message stays until it's dismissed, and doesn't stop play. A game that's already open goes on
  without a word. The old text is kept in the browser, under `game.unread`, but the page can't bring
  it back.
- **A bad best score.** Each entry is judged alone. One that can't be read, or has negative sacks, is
  dropped without a word, and the others are shown and kept.

## The rules, and what's proved

The rules are in site/src/rules. What follows is proved for every hour that's played (`Game.advance`)
and every order that's given (`Game.give`).

An undo doesn't count as an order here, and has the last three rows. It can do what no order can: make
a basin a field again, and put grain in place of a crop that missed its sowing. A basin doesn't sink,
so neither does a field for the hours that it was one, and its crop doesn't rot or drown in them.

| Rule | What's proved | Where |
|-|-|-|
| All water is accounted for, in whole units | The water at the start, plus rain and seepage, always equals what's stored plus what's been discharged. Each plot's water changes by exactly its rain, its seepage, and what crossed its borders or left by the gate. No plot holds less than none, and no order moves water. | laws, polder, game |
| A mill stalls when the lift exceeds its limit | It stalls exactly when the lift is over 100 cm as it comes to pump, and then no water goes up there. No unit is ever lifted more than 100 cm. A mill that hasn't stalled pumps just when its brake is off, it faces the wind or is one point off, and it has water that it may draw and room to pour it. | laws, mill |
| The gate lets water out only when the sea is lower | Water leaves exactly when the sea is lower than the gate basin and the basin isn't empty. The gate never lets water in, or drains the basin below the sea. | laws, flow |
| Sunken land never rises | No hour raises any ground, and no order changes its height. Every fourth hour, all parched peat sinks a centimeter, the town's too, and no other land does. Each harvest records how far each plot has fallen. | plot, polder, game |
| Water doesn't run uphill | Water that isn't pumped runs only downhill, at one unit an hour for every 3 cm that it can drop. Where there's no ditch, even beside a mill, it has to rise over the bank first. | laws |
| You reap what you sowed | In a year's first hour each field gets its plan if those before it have left enough in the purse, and grain otherwise. The purse falls by just that seed's price, and no other hour buys seed or changes a field's crop. Crops grow by the table under "Crops", and a harvest takes the sacks of the crop that was sown. No order swaps a crop or revives drowned tulips. | crop_laws, game |
| Last year's comparison is true | Each harvest records what each crop would have given on each field, by the same table. The figure for the crop that grew is what was harvested. In an old save, a year that began before there were crops records no comparison. | crop_laws, game |
| Crops never move water or land | No rule for how much water runs, is pumped or leaves by the gate, or for which land sinks, depends on a crop or a plan. It's only tested that whole games with different crops match hour by hour, and that grain alone gives the harvests and purse that it used to. | laws, crop_laws |
| Undo takes back one order | It returns the order's price, and puts back the mill, miller, ditches or field that the order changed, with the exceptions under "Undo". No other plot, mill or ditch changes. Nor do the water, the ground's height, the clock, the floods or past harvests. It's refused only when the purse can't hand back a mill's salvage, and then nothing changes. | undo_laws, game, undo |
| An undo at once leaves no trace | Any building order that's accepted can be undone at once, and the game is then just as it was before, though no earlier order comes back on offer. A game in which you never undo plays as it would without Undo. | game, undo |
| The offer lasts twelve hours | The last building order that was accepted stays on offer until it's undone, 12 hours have been played or the game is over. | undo |

It's also proved that:

- the flows that are worked out for the coming hour, which the mills and arrows show, are the ones
  that happen;
- a mill at Gentle doesn't pump its own field down to parched;
- no hour or order makes a basin a field again;
- each hour that leaves the town flooded takes two guilders from that year's harvest, while any is left;
- no order moves the clock, forgives a flooded hour or changes a past harvest;
- an order changes no plot, crop or plan, except the one field that it makes a basin or the one plan
  that it sets, and a refused order changes nothing;
- no hour changes a plan, nothing grows anywhere but on a field, and no hour or order changes the
  sacks that a game needs;
- building a mill and pulling it down can't make a profit;
- even with Undo, the purse is never negative, and never holds more than its start, its harvests and
  salvage could have brought;
- a new mill never inherits an old one's past stalls;
- there's a warning whenever peat is sinking, it's about just that peat, and the advice is never "All
  is well" then. A mill that the warning names is at Full, and a ditch that it names is there to be
  dammed.

laws.stet says what water may do in an hour, crop_laws.stet says how crops are sown and grow, and
undo_laws.stet says what an undo puts back. They have their own numbers, and call none of the code
that they judge, so to change such a rule you have to change both. Undo's claims do share the code's
prices, and its two helpers that say which plots a border lies between.

**Where the proofs stop.** They don't rule out a panic, so it's only tested that play has none. They
take the weather, and the way that each mill faces, as given. They're about one game, and say nothing
of the page that draws it, runs its clock, or replaces it with a new or saved one.

**Checked when a save is loaded.** A save is refused, and a new game begins, unless:

- its water book adds up, has no negative entry, and starts from the district's own water;
- its land is the district's, each pair of neighbors has one border, and mills pour into basins;
- its floods, crops and sinking lie between none and what its hours allow, and its record shows no
  land rising;
- crops are growing only on its fields, only grain grows without a sowing, and each harvest agrees
  with that year's comparison, if it has one;
- its past stalls are those of mills that stand, in hours that have been played;
- its purse holds no more than its start, its harvests and salvage could have brought;
- no more than 1,000 units of water have come in for each hour played.

It's proved that a game that's really played, undos included, meets all of these but the last, which
is tested with a wide margin. A save that's been edited within these limits is loaded. If a district's
land were changed in the code, its old saves would be refused.

**Only tested:**

- Water: the weather, how much a working mill lifts, how much passes an open gate, how a mill swings
  round, which plots are neighbors, and that sinking turns a ditch round.
- Orders: which are accepted, what they build and what they cost.
- Undo: that a reload, a new game or another tab ends the offer, and what a late undo does to past
  stalls.
- Crops: the cost that's shown for the plans, the count of fields that went short, and the pause after
  a harvest.
- Advice: that the warning picks the right cure, which is compared with a slow model, which mills are
  flagged as stalling, and all the other advice.
- Scores: the stars, the best scores, which goal an old save gets, and that each district can be won.
- The page: saving, the message on a refused save, sharing a game between tabs, that New game's warning
  is in view, that a hidden page plays no hours, that messages keep off the tools, and all else that it
  draws and does. Coming Back to a page that the browser has frozen was only tried by hand. The page's
  looks were checked by eye.

## What the brief left open

- A unit of water is a centimeter over one field. Nothing evaporates.
- Each season is told as one day with two tides, so a year is 96 hours.
- In an hour the gate opens first, then the borders take turns from the sea inland, and then rain and
  seepage come in.
- Parched peat sinks a centimeter every fourth hour. Clay and basins don't sink.
- Each of the three districts always has the same weather, so its best scores can be compared.
- Water that rises over a bank spills into the next plot. The sea wall never breaks.
- A flooded town costs two guilders an hour, out of that year's harvest. The game always runs for
  its eight years.
- Except by Undo, a basin can't be made a field again.
- Mills and arrows show what will happen in the coming hour, so they answer while the game is paused.
- Names, plans' marks and flags are drawn over the mills. A flag stands aside if it would cover other
  writing, and a line ties it to its mill. A click anywhere on the name "Gate basin" counts as one on
  that basin.
- No message covers Undo or a tool, in any window of at least 320 by 375 pixels. The tools stay along
  the bottom, with messages above them, in a window that's 1,000 pixels wide or less, or under 800
  high, or under 900 high if it's a touch screen or under 1,280 wide. In a larger one they lie on the
  map, with messages below them. Messages stand side by side where there's room, and to the left of
  any panels beside the map.
- An old game's record doesn't say when a basin was made, so the report names no crop for such a
  plot's old years with no sacks.
- The advice counts a ditch as a way to the gate only if it could drain the land to below its ground.
- Leaving or hiding the page, however briefly, pauses the game at the hour that it had reached, until
  Play is pressed.
- An open game goes on if its save is removed.
- A shortcut that's held acts once, until it's released and pressed again. Only T repeats, and goes on
  to the next mill each time.
- A best score that couldn't be saved is tried again whenever the game changes.

## The code

In site/src, session.stet holds the game and its clock, and controls.stet holds the player's tool and
selection. The views are in map/, section/, panels/, report/ and dialogs/, and their styles are in
site/styles.

The page uses Stet's look, icons, data table, dialogs, toasts, tabs, tooltips and shortcuts. It leaves
out extra/zoomable, since the map is a set of buttons that fits a laptop's screen whole, and on a
phone it only has to scroll sideways. The water book is two sums side by side, and not rows to sort,
so it isn't a data table.
