// The details of whatever is picked out on the map.
import ../controls
import ../rules/crop { gain }
import ../rules/district { blurb }
import ../rules/grid { PlotId }
import ../rules/plot { Plot }
import ../session
import ../words
import ./crop_panel { CropPanel }
import ./mill_panel { MillPanel }

pub view Inspector() {
  <section class="panel inspector" aria-label="Details" tabindex="-1">
    match controls.selection {
      :nothing => <Welcome/>
      :plot(id) => <PlotPanel id={id} plot={session.polder.plots[id]}/>
      :mill(index) => <MillPanel index={index}/>
    }
  </section>
}

view Welcome() {
  <h2>{session.game.district.label}</h2>
  <p>{blurb(session.game.district)}</p>
  <ol class="first-steps">
    <li>
      <strong>"Click a mill"</strong>" to turn it into the wind, and to set how hard it pumps."
    </li>
    <li>
      <strong>"Chain mills through basins"</strong>
      " to the sea gate. Each lifts water just one meter."
    </li>
    <li>
      <strong>"Choose crops."</strong>
      " They're sown each spring. Grain is free, hay likes wet land, and costly tulips yield the most but drown in a flood."
    </li>
    <li>
      <strong>"Don't overdo it."</strong>" Parched fields yield the most, but they sink for good."
    </li>
  </ol>
}

view PlotPanel(id: PlotId, plot: Plot) {
  <h2>{words.plot_name(id, plot)}</h2>
  if plot.is_basin() {
    <p>"It has room for {plot.room().with_noun("more unit", "more units")}."</p>
  } else {
    <p id="prospects">
      <strong>"{plot.wetness().label}. "</strong>{prospects(plot, session.game.is_between_years())}
    </p>
    <div class="gauge wetness"><span style.left="{min(100, plot.water)}%"></span></div>
  }
  <dl class="figures">
    <div><dt>"Water"</dt><dd>{plot.water.with_noun("unit", "units")}</dd></div>
    <div><dt>"Water level"</dt><dd>{words.height(plot.level())}</dd></div>
    if plot.kind == :gate_basin {
      <div><dt>"Sea level"</dt><dd>{words.height(session.weather.sea)}</dd></div>
    } else {
      <div><dt>"Ground"</dt><dd>{words.height(plot.ground())}</dd></div>
      <div><dt>"Sunk for good"</dt><dd>"{plot.sunk} cm"</dd></div>
      <div>
        <dt>"Soil"</dt>
        <dd>
          if plot.peat() > 0 { "{plot.peat()} cm of peat" } else { "Clay, which can't sink" }
        </dd>
      </div>
    }
    if plot.kind == :field {
      <div>
        <dt>"Crop"</dt><dd id="crop">{crop_so_far(plot, session.game.is_between_years())}</dd>
      </div>
    }
  </dl>
  if plot.kind == :field { <CropPanel id={id} plot={plot}/> }
}

fn crop_so_far(plot: Plot, is_bare: Bool) -> Text {
  if is_bare { return "Not sown yet" }
  if plot.is_drowned() { return "{plot.crop.label}, drowned" }
  "{plot.crop.label}, {plot.sacks().with_noun("sack", "sacks")} so far"
}

table pace(hourly_gain: Int) -> Str {
  5..=8  => "racing ahead"
  3 or 4 => "growing well"
  2      => "growing slowly"
  1      => "barely growing"
  else   => "rotting"
}

fn prospects(plot: Plot, is_bare: Bool) -> Text {
  effect = match (plot.kind, plot.wetness()) {
    (:town, :flooded) => "Repairs will come out of the harvest."
    (:town, _) => "The streets are above water."
    (_, _) if is_bare => "Nothing grows until the sowing."
    (_, _) if plot.is_drowned() => "The tulips have drowned."
    (_, wetness) => "The crop is {pace(gain(plot.crop, wetness))}."
  }

  if plot.is_shrinking() { "{effect} Meanwhile the peat is shrinking." } else { effect }
}
