// Announces what an hour or an undo brought that the player might otherwise miss.
import widgets/toasts
import ./rules/game { Game }
import ./rules/grid { PlotId }
import ./rules/order { Order }
import ./rules/polder { Polder }
import ./rules/undo { LastOrder }

pub fn announce(earlier: Game, now: Game) {
  short = now.polder.plots.count(plot => plot.crop != plot.plan)
  if earlier.is_between_years() and short > 0 {
    toasts.show("{short.with_noun("field", "fields")} went short of seed, and got grain.")
  }

  if now.harvests.size > earlier.harvests.size and not now.is_over() {
    harvest = now.harvests[earlier.harvests.size]
    sacks = harvest.sacks.sum().with_noun("sack", "sacks")
    repairs = if harvest.flooded_hours > 0 { " after repairs to the town" } else { "" }
    toasts.show(
      "Harvest {now.harvests.size}: {sacks}, which earned ƒ{harvest.earnings()}{repairs}.",
      kind: :success,
    )
  }

  // This is only news while it's the first ditch to turn. The map marks them all.
  if earlier.polder.reversed_ditches().is_empty()
      and now.polder.reversed_ditches().first() is some(ditch) {
    toasts.show(
      "The peat has sunk so far that the ditch between {grid.name(ditch.to)} and {grid.name(ditch.from)} now slopes the other way."
    )
  }
}

pub fn announce_undo(undone: LastOrder, now: Game) {
  LastOrder { given, before } = undone
  loss = if given is :make_basin(_) {
    crop_loss(now.has_reaped_since(before), now.has_sown_since(before))
  } else {
    ""
  }

  toasts.show("{order_name(given, before.polder)} was undone.{loss}")
}

table crop_loss(missed_harvest: Bool, missed_sowing: Bool) -> Str {
  false | false => ""
  true  | false => " The field missed the harvest, so that crop is lost."
  false | true  => " The field missed the sowing, so it grows grain this year."
  true  | true  => " The field missed the harvest and the sowing, so it starts again with grain."
}

fn order_name(given: Order, before: Polder) -> Text {
  match given {
    :make_basin(id) => "The basin on {grid.name(id)}"
    :build_mill(from, to) => "The new {mill_name(from, to)}"
    :dig_or_dam(a, b) => {
      works = if before.has_ditch(a, b) { "dam" } else { "ditch" }
      "The {works} between {grid.name(a)} and {grid.name(b)}"
    }
    :tend(index, :hire_miller) =>
      "Hiring a miller for the {mill_name(before.borders[index].from, before.borders[index].to)}"
    :tend(index, :pull_down) =>
      "Pulling down the {mill_name(before.borders[index].from, before.borders[index].to)}"
    :tend(_, :aim(_) | :set(_)) | :plan(_, _) => panic("only a building order is undone")
  }
}

fn mill_name(from: PlotId, to: PlotId) -> Text { "mill from {grid.name(from)} to {grid.name(to)}" }
