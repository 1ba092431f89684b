// How to play.
import widgets/dialog
import widgets/shortcuts
import ../keys
import ../rules/crop { growth_per_sack }
import ../rules/mill { max_lift }
import ../rules/undo { hours_to_undo }
import ./crop_table { CropTable }

pub view Help(on.close) {
  <dialog.Dialog class="wide-dialog" aria-label="How to play" on.close={on.close()}>
    <h2 tabindex="-1" autofocus>"How to play"</h2>
    <p>
      "You have eight years. Each season passes as one day with two tides, and each year brings a worse storm before its harvest. You can build while the game is paused."
    </p>
    <div class="cards">
      <Topic title="Turn the mills">
        "Click a mill to swing it into the wind. It does half the work one point off, and none at two. A hired miller turns it for you."
      </Topic>
      <Topic title="Build chains">
        "A mill pours into a basin, and stalls if the lift is over {max_lift} cm. For deep land, make a holding basin and lift again from there."
      </Topic>
      <Topic title="Wait for the ebb">
        "The gate opens by itself when the sea is lower than the gate basin. A storm can hold the sea up, so leave room in your basins."
      </Topic>
      <Topic title="Mind the peat">
        "Grain and tulips yield the most on parched land, but parched peat sinks for good, and ▼ counts the centimeters. Gentle spares only the mill's own plot, so a higher one can still drain down a ditch and sink."
      </Topic>
      <Topic title="Read the ditches">
        "White arrows show where water is running. A ditch turns violet when sinking has reversed its slope. Dig to share a mill, or dam to keep water in."
      </Topic>
      <Topic title="Plan and sow">
        "Set a field's plan in its panel, or pick a crop and click one field after another. Seed is bought and sown in each year's first hour, from A1 to D5. A field that the purse can't pay for gets grain, and keeps its plan. A white tag on the map shows a plan that differs from the crop."
      </Topic>
      <section class="panel undoing">
        <h3>"Undo a slip"</h3>
        <p>
          "Undo takes back your last building order, and its price: a mill built or pulled down, a basin, a ditch, a dam or a miller. It works once, until {hours_to_undo} more hours have been played or the page is reloaded, and doesn't wind the clock back. To put a mill back, you hand back its salvage. Nothing else makes a basin a field again, and that field loses its crop if it missed a harvest, and grows grain if it missed a sowing."
        </p>
      </section>
      <section class="panel crops">
        <h3>"Choose crops"</h3>
        <p>
          "This is growth in an hour, and {growth_per_sack} makes a sack, which sells for ƒ1. Seed is for one field for a year. Drowned tulips lose all their growth, and grow no more that year."
        </p>
        <CropTable/>
        <p>"After a whole year, a field's panel says what each crop would have given there."</p>
      </section>
      <section class="panel"><h3>"Keys"</h3><shortcuts.Sheet commands={keys.commands}/></section>
    </div>
    <footer><button class="primary" on.click={on.close()}>"Back to the polder"</button></footer>
  </dialog.Dialog>
}

view Topic(title: Str, children: view()) {
  <section class="panel"><h3>{title}</h3><p>children()</p></section>
}
