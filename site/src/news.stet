// Announces what an hour or an undo brought that the player might otherwise miss.
import widgets/toasts
import ./rules/game { Game }
import ./rules/grid
import ./rules/order { Order }
import ./rules/polder { Polder }
import ./rules/undo { LastOrder }
import ./words

pub fn announce(earlier: Game, now: Game) {
  short = now.polder.plots.count(plot => plot.crop != plot.plan)
  if earlier.is_between_years() and short > 0 {
    toasts.show("{short.with_noun("field", "fields")} went short of seed, and got grain.")
  }

  if now.has_reaped_since(earlier) and not now.is_over() {
    harvest = now.harvests[earlier.harvests.size]
    sacks = harvest.sacks.sum().with_noun("sack", "sacks")
    repairs = if harvest.flooded_hours > 0 { " after repairs to the town" } else { "" }
    toasts.show(
      "Harvest {now.harvests.size}: {sacks}, which earned ƒ{harvest.earnings()}{repairs}.",
      kind: :success,
    )
  }

  // This is only news while it's the first ditch to turn. The map marks them all.
  if earlier.polder.reversed_ditches().is_empty()
      and now.polder.reversed_ditches().first() is some(ditch) {
    toasts.show(
      "The peat has sunk so far that the {words.ditch_between(ditch.to, ditch.from)} now slopes the other way."
    )
  }
}

pub fn announce_undo(undone: LastOrder, now: Game) {
  LastOrder { given, before } = undone
  loss = if given is :make_basin(_) {
    crop_loss(now.has_reaped_since(before), now.has_sown_since(before))
  } else {
    ""
  }

  toasts.show("{order_name(given, before.polder)} was undone.{loss}")
}

table crop_loss(missed_harvest: Bool, missed_sowing: Bool) -> Str {
  false | false => ""
  true  | false => " The field missed the harvest, so that crop is lost."
  false | true  => " The field missed the sowing, so it grows grain this year."
  true  | true  => " The field missed the harvest and the sowing, so it starts again with grain."
}

fn order_name(given: Order, before: Polder) -> Text {
  match given {
    :make_basin(id) => "The basin on {grid.name(id)}"
    :build_mill(from, to) => "The new {words.mill_from(from, to)}"
    :dig_or_dam(a, b) if before.has_ditch(a, b) => "The {words.dam_between(a, b)}"
    :dig_or_dam(a, b) => "The {words.ditch_between(a, b)}"
    :tend(index, :hire_miller) => "Hiring a miller for the {words.mill_on(before.borders[index])}"
    :tend(index, :pull_down) => "Pulling down the {words.mill_on(before.borders[index])}"
    :tend(_, :aim(_) | :set(_)) | :plan(_, _) => panic("only a building order is undone")
  }
}
