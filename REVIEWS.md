# Reviews

## 2027-01-08, after Undo (decc4a1)

**No bug was found.**

### What was tried

All of it was on the built page, in Chromium.

- Twelve whole games of random clicks, four in each district, and four more from the middle of a
  well-run farm. After every order, hour and undo, the save matched a separate model of the water,
  crops, purse and Undo, which took only the weather from the page. There were over 200 undos, most of
  them late. Reloads along the way lost nothing.
- A three-star game to its report, a basin made just before the last harvest, and 35 mills at once,
  which take about 40 ms for an hour of play.
- Two windows: both playing, one giving an order or starting a new game, and the other's offer to undo.
- About 100 saves that were cut short or edited, five refused saves in a row, both old formats, best
  scores that were cut short, and a browser that forbids storage.
- Double clicks on "Hire a miller" and "New game", U with Caps Lock, in Help and on a checkbox, and
  whether each plot's name and each mill can be clicked, from 320 to 1,366 pixels wide.

### For the owner to decide

Each starts a new Molenwaard. README.md gives the first two as rules, and the others follow from
Undo's rules.

1. **An undone basin can still cost a year's crop.** The ticket says that the field returns "with its
   crop". Hire the three millers, plan tulips on A4, and play 95 hours. Make A4 a basin, play one hour,
   and undo. Its 24 sacks are lost, and the purse is 194, where it would have been 218. Likewise, a
   basin that's made before the first hour and undone after it grows grain all year, in place of its
   tulips: 14 sacks for 24, with no seed bought. The message says so, but only after the loss.
2. **Pulling down a mill can't always be undone.** Plan tulips on the first eleven fields, pull down
   the mill from A1, and play one hour. The sowing has spent the salvage, leaving 20 guilders, and Undo
   is refused. The mill then costs 60 to build again.
3. **A basin and Undo shelter a field from sinking and from floods,** for no guilders, and as often as
   you like. Hire the three millers. Make B2 a basin for every fourth hour, and undo it after that
   hour. After 48 hours it's parched and has sunk 0 cm, with 7 sacks so far. Left alone it sinks 12 cm,
   with 9. Tulips are saved the same way. Brake the three hired mills until hour 60, with tulips on A4,
   and they drown at hour 62. Keep A4 a basin from hour 40 to 84, undoing and remaking it every 11
   hours, and they give 9 sacks, though its water reached 97 units.
4. **A miller can be had for nothing.** Hire one for the mill from A1, undo after 11 hours, and hire
   again. After 44 hours the mill has followed the wind, and the purse is still 210.

### A small thing

Part of the name "Gate basin" lies outside the basin's button. With a mill begun from D1, a click on
"Gate" does nothing, and one on "basin" builds the mill.
