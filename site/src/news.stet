// Announces what an hour brought that the player might otherwise miss.
import widgets/toasts
import ./rules/game { Game }
import ./rules/grid

pub fn announce(earlier: Game, now: Game) {
  short = now.polder.plots.count(plot => plot.crop != plot.plan)
  if earlier.is_between_years() and short > 0 {
    toasts.show("{short.with_noun("field", "fields")} went short of seed, and got grain.")
  }

  if now.harvests.size > earlier.harvests.size and not now.is_over() {
    harvest = now.harvests[earlier.harvests.size]
    sacks = harvest.sacks.sum().with_noun("sack", "sacks")
    repairs = if harvest.flooded_hours > 0 { " after repairs to the town" } else { "" }
    toasts.show(
      "Harvest {now.harvests.size}: {sacks}, which earned ƒ{harvest.earnings()}{repairs}.",
      kind: :success,
    )
  }

  // This is only news while it's the first ditch to turn. The map marks them all.
  if earlier.polder.reversed_ditches().is_empty()
      and now.polder.reversed_ditches().first() is some(ditch) {
    toasts.show(
      "The peat has sunk so far that the ditch between {grid.name(ditch.to)} and {grid.name(ditch.from)} now slopes the other way."
    )
  }
}
