// The reckoning after the last storm: what was harvested, and what it cost the land.
import icons { Icon }
import ../controls
import ../map/map { PolderMap }
import ../panels/water_book { WaterBook }
import ../rules/crop { Crop }
import ../rules/game { Game }
import ../rules/grid
import ../rules/score { Goal, Score }
import ../section/row_tabs { RowTabs }
import ../section/scale { Scale }
import ../section/section { CrossSection }
import ../session
import ../words
import ./history { PlotHistory }
import ./year_table { YearTable }

const tall = Scale { top: 305, pixels_per_meter: 60 }

pub view Report(children: view()) {
  live result = score.of(session.game)
  live stars = @result.stars(session.game)

  <main class="report">
    <section class="panel cut">
      <h2>"Eight harvests, and how far the land fell"</h2>
      <RowTabs>
        <CrossSection row={controls.row} scale={tall}>
          for id in grid.plots_in(controls.row) { <PlotHistory id={id} scale={tall}/> }
        </CrossSection>
      </RowTabs>
      <p class="legend">
        "Each year's harvest:"
        for crop in Crop.all { <span class="key-harvest {crop.name}">{crop.label}</span> }
        <span class="key-lost">"Land that was lost, with a line for each year"</span>
        <span class="key-peat">"Peat"</span>
        <span class="key-groundwater">"Groundwater"</span>
        <span class="key-clay">"Clay"</span>
      </p>
    </section>
    <section class="panel years"><YearTable/></section>
    <aside>
      <section class="panel verdict" tabindex="-1" autofocus>
        <p class="muted">"{session.game.district.label}, after eight storms"</p>
        <h2>{verdict(@result, session.game)}</h2>
        <p class="stars" role="img" aria-label="{@stars} of 3 stars">{words.stars(@stars)}</p>
        for goal in Goal.all {
          is_met = @result.meets(goal, session.game)
          <p class="outcome" class.met={is_met} class.missed={not is_met}>
            if is_met { <Icon name={icons.check}/> } else { <Icon name={icons.x}/> }
            {outcome(goal, @result, session.game)}
          </p>
        }
        if @stars == 0 {
          <p class="muted">"Stars are given once the town is fed."</p>
        }
        <Scars/>
        <div class="keepsake" inert><PolderMap/></div>
        children()
      </section>
      <WaterBook/>
    </aside>
  </main>
}

view Scars() {
  deepest = session.polder.plots.map(plot => plot.sunk).max() else 0
  reversed = session.polder.reversed_ditches().size

  if deepest > 0 {
    <p id="scars">
      "The deepest fall was {deepest} cm, and {reversed.with_noun("ditch now slopes", "ditches now slope")} the other way."
    </p>
  }
}

fn verdict(result: Score, game: Game) -> Text {
  match (result.meets(:harvest, game), result.meets(:land, game)) {
    (true, true) => "Full barns, and land left for your grandchildren"
    (true, false) => "Full barns, paid for with the land itself"
    (false, true) => "The land stands, but the barns are short"
    (false, false) => "The water won, and took the land with it"
  }
}

fn outcome(goal: Goal, result: Score, game: Game) -> Text {
  match goal {
    :harvest =>
      "{result.sacks.with_commas()} of the {game.sacks_goal().with_commas()} sacks needed."
    :land =>
      "The land fell {result.fall} cm on average, against a limit of {game.district.fall_goal}."
    :town if result.flooded_hours == 0 => "The town never flooded."
    :town => "The town was flooded for {result.flooded_hours.with_noun("hour", "hours")}."
  }
}
