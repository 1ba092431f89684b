// How the page names things.
import ./rules/border { Border }
import ./rules/crop { Crop }
import ./rules/grid { PlotId }
import ./rules/mill { Work, max_lift }
import ./rules/plot { Plot }

pub fn height(centimeters: Int) -> Text {
  sign = if centimeters < 0 { "−" } else if centimeters > 0 { "+" } else { "" }
  "{sign}{centimeters.abs()} cm"
}

pub fn plot_name(id: PlotId, plot: Plot) -> Text {
  if id == grid.gate_basin { plot.kind.label } else { "{plot.kind.label} {grid.name(id)}" }
}

pub fn mill_from(from: PlotId, to: PlotId) -> Text {
  "mill from {grid.name(from)} to {grid.name(to)}"
}

pub fn mill_on(border: Border) -> Text { mill_from(border.from, border.to) }

// For a heading or a label.
pub fn mill_name(border: Border) -> Text { capitalized(mill_on(border)) }

pub fn ditch_between(a: PlotId, b: PlotId) -> Text { "ditch {between(a, b)}" }

pub fn dam_between(a: PlotId, b: PlotId) -> Text { "dam {between(a, b)}" }

fn between(a: PlotId, b: PlotId) -> Text { "between {grid.name(a)} and {grid.name(b)}" }

fn capitalized(name: Str) -> Text { name[..1].upper_ascii() + name[1..] }

pub fn seed_label(crop: Crop) -> Text {
  if crop.seed == 0 { crop.label } else { "{crop.label} ƒ{crop.seed}" }
}

pub fn work(done: Work) -> Text {
  match done {
    :lifting(units) => "Lifting {units.with_noun("unit", "units")} an hour."
    :stalled => "Stalled: the lift is over {max_lift} cm."
    :braked => "Standing still, with the brake on."
    :out_of_wind => "Standing still, out of the wind."
    :drained => "Waiting for more water."
    :backed_up => "Waiting: its basin is brim full."
  }
}

pub fn stars(count: Int) -> Text { "★".repeat(count) + "☆".repeat(3 - count) }

expect [height(-5), height(0), height(70)] == ["−5 cm", "0 cm", "+70 cm"]
