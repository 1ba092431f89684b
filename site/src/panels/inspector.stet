// The details of whatever is picked out on the map.
import ../controls
import ../rules/district { blurb }
import ../rules/grid { PlotId }
import ../rules/plot { Plot }
import ../session
import ../words
import ./mill_panel { MillPanel }

pub view Inspector() {
  <section class="panel inspector" aria-label="Details" tabindex="-1">
    match controls.selection {
      :nothing => <Welcome/>
      :plot(id) => <PlotPanel id={id} plot={session.polder.plots[id]}/>
      :mill(index) => <MillPanel index={index}/>
    }
  </section>
}

view Welcome() {
  <h2>{session.game.district.label}</h2>
  <p>{blurb(session.game.district)}</p>
  <ol class="first-steps">
    <li>
      <strong>"Click a mill"</strong>" to turn it into the wind, and to set how hard it pumps."
    </li>
    <li>
      <strong>"Chain mills through basins"</strong>
      " to the sea gate. Each lifts water just one meter."
    </li>
    <li>
      <strong>"Don't overdo it."</strong>" Parched fields yield the most, but they sink for good."
    </li>
  </ol>
}

view PlotPanel(id: PlotId, plot: Plot) {
  <h2>{words.plot_name(id, plot)}</h2>
  if plot.is_basin() {
    <p>"It has room for {plot.room().with_noun("more unit", "more units")}."</p>
  } else {
    <p><strong>"{plot.wetness().label}. "</strong>{prospects(plot)}</p>
    <div class="gauge wetness"><span style.left="{min(100, plot.water)}%"></span></div>
  }
  <dl class="figures">
    <div><dt>"Water"</dt><dd>{plot.water.with_noun("unit", "units")}</dd></div>
    <div><dt>"Water level"</dt><dd>{words.height(plot.level())}</dd></div>
    if plot.kind == :gate_basin {
      <div><dt>"Sea level"</dt><dd>{words.height(session.weather.sea)}</dd></div>
    } else {
      <div><dt>"Ground"</dt><dd>{words.height(plot.ground())}</dd></div>
      <div><dt>"Sunk for good"</dt><dd>"{plot.sunk} cm"</dd></div>
      <div>
        <dt>"Soil"</dt>
        <dd>
          if plot.peat() > 0 { "{plot.peat()} cm of peat" } else { "Clay, which can't sink" }
        </dd>
      </div>
    }
    if plot.kind == :field {
      <div><dt>"Crop so far"</dt><dd>{plot.sacks().with_noun("sack", "sacks")}</dd></div>
    }
  </dl>
}

fn prospects(plot: Plot) -> Text {
  effect = match (plot.kind, plot.wetness()) {
    (:town, :flooded) => "Repairs will come out of the harvest."
    (:town, _) => "The streets are above water."
    (_, :parched) => "The crop is racing ahead."
    (_, :moist) => "The crop is growing well."
    (_, :soggy) => "The crop is barely growing."
    (_, :flooded) => "The crop is rotting."
  }

  if plot.is_shrinking() { "{effect} But the peat is shrinking." } else { effect }
}
