# Below the Sea

A game about keeping sunken fields dry with chains of windmills. Parched fields yield the most, but
parched peat sinks for good, and a mill can only lift water one meter. After eight storms, a cross
section shows your harvests and how far the land fell.

It's a web page of HTML and SVG, written in Stet. Stet's pages are experimental, and this one has
only been tried in Chromium. It needs Node 22.15 or later, and two of its tests need Chromium.

    stet run --watch    # serves the page, and prints its address
    stet test           # runs the tests
    stet prove          # proves the claims
    stet release        # writes the site to site/dist

## How to play

- **Click a mill** to turn it into the wind. Its panel sets how hard it pumps, or hires a miller.
- **Build** mills, holding basins and ditches until every field has a way to the gate basin. A mill
  has to pour into a basin. The sea gate opens by itself at low tide.
- **Press Play.** A game takes about ten minutes at 1×, and you can build while it's paused.
- **Earn three stars** by bringing in enough sacks, keeping the land's average fall within a limit,
  and never flooding the town. The last two count only if you meet the first.

Help, in the top bar, has the details and the keys. The game is saved in the browser as you play.

## The rules, and what's proved

The rules are in site/src/rules, which has no vars or views. These are proved, for calls that return.

| Rule | What's proved | Where |
|-|-|-|
| All water is accounted for, in whole units | The water at the start, plus rain and seepage, always equals what's stored plus what's been discharged. No plot holds less than none. An hour's rain in the ledger is its rainfall times the area. No order of the player's moves water. | polder, plot, game |
| A mill stalls when the lift exceeds its limit | It stalls exactly when the lift is over 100 cm, and then pumps nothing. Even the last unit of an hour's work climbs no more than that. | mill, polder |
| The gate lets water out only when the sea is lower | Water leaves exactly when the sea is lower than the gate basin and the basin isn't empty. The gate never lets water in, or drains the basin below the sea. | flow, polder, game |
| Sunken land never rises | No hour raises any ground, and no order changes its height. A step of shrinking lowers parched peat by a centimeter, and leaves other land alone. | plot, polder, game |

It's also proved that the flow worked out for a ditch or a bank is never uphill, that a gentle mill
doesn't pump its own field down to parched, that the purse is never negative, and that a refused
order changes nothing.

**Only tested:** how a plot's water gives its level; how much seeps in, runs along a ditch, passes
the gate or is lifted by a working mill; that sinking turns a ditch round; the weather, the crops,
the prices, the score and the advice; that each district can be won; saving; and all that the page
draws and does. Its looks were checked by eye.

## What the brief left open

- A unit of water is a centimeter over one field. Nothing evaporates.
- Each season is told as one day with two tides, so a year is 96 hours.
- Parched peat sinks a centimeter every fourth hour. Clay and basins don't sink.
- Each of the three districts always has the same weather, so its best scores can be compared.
- Water that rises over a bank spills into the next plot. The sea wall never breaks.
- A flooded town costs two guilders an hour, out of that year's harvest. The game always runs for
  its eight years.
- A basin can't be made a field again.
- Mills and arrows show what will happen in the coming hour, so they answer while the game is paused.
- Tabs share one game, and a hidden tab pauses it. A save whose water doesn't add up isn't loaded.

## The code

In site/src, session.stet holds the game and its clock, and controls.stet holds the player's tool and
selection. The views are in map/, section/, panels/, report/ and dialogs/, and their styles are in
site/styles.

The page uses Stet's look, icons, data table, dialogs, toasts, tabs, tooltips and shortcuts. It leaves
out extra/zoomable, since the map is a set of buttons that fits a laptop's screen whole, and on a
phone it only has to scroll sideways. The water book is two sums side by side, and not rows to sort,
so it isn't a data table.
