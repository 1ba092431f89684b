// The choice of a district to play.
import widgets/dialog
import ../controls
import ../records
import ../rules/district { District, blurb }
import ../session
import ../words
import ../rules/grid

pub view NewGame(on.close) {
  <dialog.Dialog class="wide-dialog" aria-label="Choose a district" on.close={on.close()}>
    <h2 tabindex="-1" autofocus>"Choose a district"</h2>
    if session.has_progress {
      <p class="alert warning at-stake">"Starting one gives up the game that you're playing."</p>
    }
    <div class="cards">
      for district in District.all {
        <Card
          district={district}
          on.start={
            controls.start(district)
            on.close()
          }
        />
      }
    </div>
    <footer><button on.click={on.close()}>"Go back"</button></footer>
  </dialog.Dialog>
}

view Card(district: District, on.start) {
  <section class="panel district">
    <Profile district={district}/>
    <h3>{district.label}</h3>
    <p>{blurb(district)}</p>
    <small class="muted">
      "Bring in {district.sacks_goal.with_commas()} sacks, sink no more than {district.fall_goal} cm, and keep the town dry."
    </small>
    <small class="best">
      if records.best_in(district) is some(best) {
        "Best: {words.stars(best.stars)} {best.sacks.with_commas()} sacks"
      } else {
        "Not finished yet"
      }
    </small>
    <button class="primary" on.click={on.start()}>"Start {district.label}"</button>
  </section>
}

// A sketch of how far the district's third row lies under the sea.
view Profile(district: District) {
  polder = district.polder()
  steps = grid.plots_in(2).map(id => "V{24 - polder.plots[id].ground() / 6}h30").join("")

  <svg viewBox="0 0 200 76" aria-hidden="true">
    <path class="water-side" d="M0 18h36v58H0z"/>
    <path class="peat" d="M50 76{steps}V76z"/>
    <path class="ring" d="M16 76L32 6h8l14 70z"/>
  </svg>
}
