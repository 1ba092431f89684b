# Reviews

## 2027-01-08, after Undo (decc4a1)

**No bug was found.**

### What was tried

All of it was on the built page, in Chromium.

- Twelve whole games of random clicks, four in each district, and four more from the middle of a
  well-run farm. After every order, hour and undo, the save matched a separate model of the water,
  crops, purse and Undo, which took only the weather from the page. There were over 200 undos, most of
  them late. Reloads along the way lost nothing.
- A three-star game to its report, a basin made just before the last harvest, and 35 mills at once,
  which take about 40 ms for an hour of play.
- Two windows: both playing, one giving an order or starting a new game, and the other's offer to undo.
- About 100 saves that were cut short or edited, five refused saves in a row, both old formats, best
  scores that were cut short, and a browser that forbids storage.
- Double clicks on "Hire a miller" and "New game", U with Caps Lock, in Help and on a checkbox, and
  whether each plot's name and each mill can be clicked, from 320 to 1,366 pixels wide.

### For the owner to decide

Each starts a new Molenwaard. README.md gives the first two as rules, and the others follow from
Undo's rules.

1. **An undone basin can still cost a year's crop.** The ticket says that the field returns "with its
   crop". Hire the three millers, plan tulips on A4, and play 95 hours. Make A4 a basin, play one hour,
   and undo. Its 24 sacks are lost, and the purse is 194, where it would have been 218. Likewise, a
   basin that's made before the first hour and undone after it grows grain all year, in place of its
   tulips: 14 sacks for 24, with no seed bought. The message says so, but only after the loss.
2. **Pulling down a mill can't always be undone.** Plan tulips on the first eleven fields, pull down
   the mill from A1, and play one hour. The sowing has spent the salvage, leaving 20 guilders, and Undo
   is refused. The mill then costs 60 to build again.
3. **A basin and Undo shelter a field from sinking and from floods,** for no guilders, and as often as
   you like. Hire the three millers. Make B2 a basin for every fourth hour, and undo it after that
   hour. After 48 hours it's parched and has sunk 0 cm, with 7 sacks so far. Left alone it sinks 12 cm,
   with 9. Tulips are saved the same way. Brake the three hired mills until hour 60, with tulips on A4,
   and they drown at hour 62. Keep A4 a basin from hour 40 to 84, undoing and remaking it every 11
   hours, and they give 9 sacks, though its water reached 97 units.
4. **A miller can be had for nothing.** Hire one for the mill from A1, undo after 11 hours, and hire
   again. After 44 hours the mill has followed the wind, and the purse is still 210.

### A small thing

Part of the name "Gate basin" lies outside the basin's button. With a mill begun from D1, a click on
"Gate" does nothing, and one on "basin" builds the mill.

## 2027-01-08, a second look (e94306e)

**One bug was found, on phones.** None was found in the rules, the saves or the scores.

### Bug: on a phone, "New game" gives up a game without showing its warning

- **Input.** On a touch screen of 390 by 844 pixels, start Molenwaard and make D1 a basin. Tap the map
  icon in the top bar, which is "New game", and don't scroll.
- **The right answer.** "Starting one gives up the game that you're playing" is in view before a Start
  button can be tapped, as it is on a laptop. It's the only guard on the one save. The icon has no
  words beside it, and nothing else in the dialog says that a game will be lost.
- **What it did.** The dialog opened scrolled to its end, with the warning about 360 pixels above its
  top edge, and the heading hidden too. "Start Diepmeer" and "Start Veenhoek" were in full view. With a
  game at hour 740 of 768, one tap on "Start Veenhoek" replaced it, and neither U nor a reload brought
  it back.
- **Where.** The warning was hidden, with a Start button in view, at every phone size tried: 320×568,
  360×740, 375×667, 390×844, 412×915 and 430×932, and sideways at 667×375 and 844×390. So it was with
  a mouse at 683×384, which is a laptop zoomed to 200%. It shows at 600×960, 768×1024 and 1366×600.

### What was tried

All of it was on the built page, in Chromium. The first review checked what's saved, so this one looked
mostly at what's shown, and at the browser around the game.

- Six whole games of random orders, two in each district. At 190 points, the map, advice, panels,
  cross section and report matched a fresh load of the same save, apart from the selection, which
  isn't saved. Each district kept its best score.
- A Diepmeer drained until five fields had no peat left, with its report and the sorting of its table.
  Each sunken plot could still be clicked by its name, from 320 to 1,920 pixels wide.
- Phones upright and sideways, by touch, short laptop windows, dark mode, and a double tap on each
  part of "Hire a miller".
- Leaving the page and coming Back, also after another window had played on, a frozen tab, closing the
  browser during play, and storage that fills up in mid game and then has room again.
- A whole game on the real clock at 4×, which took 154 seconds, and whose heap grew by 1 MB.
- The pause for turning mills, keys in both dialogs and after the last harvest, held keys, and U with
  Ctrl, Alt or Meta.

### Small things

- In a window of 1366×600, Undo's message for a dam covers some of "Tulips ƒ20". At 1100×600 it reaches
  all three crop buttons. It's clear of them at 1366×650.
- Holding P down flips between Play and Pause with each repeat of the key.
- On a Russian layout, the key in U's place doesn't undo.
- Leaving the page during play and coming Back sets the clock running again, where README.md says that
  a hidden tab pauses the game. No hours pass while you're away.
