// How to play.
import widgets/dialog
import widgets/shortcuts
import ../keys
import ../rules/mill { max_lift }

pub view Help(on.close) {
  <dialog.Dialog class="wide-dialog" aria-label="How to play" on.close={on.close()}>
    <h2 tabindex="-1" autofocus>"How to play"</h2>
    <p>
      "You have eight years. Each season passes as one day with two tides, and each year brings a worse storm before its harvest. You can build while the game is paused."
    </p>
    <div class="cards">
      <Topic title="Turn the mills">
        "Click a mill to swing it into the wind. It does half the work one point off, and none at two. A hired miller turns it for you."
      </Topic>
      <Topic title="Build chains">
        "A mill pours into a basin, and stalls if the lift is over {max_lift} cm. For deep land, make a holding basin and lift again from there."
      </Topic>
      <Topic title="Wait for the ebb">
        "The gate opens by itself when the sea is lower than the gate basin. A storm can hold the sea up, so leave room in your basins."
      </Topic>
      <Topic title="Mind the peat">
        "A moist field yields 12 sacks a year and a parched one 20, but parched peat sinks for good, and ▼ counts the centimeters. Soggy land yields 4, and a flood rots the crop. Gentle spares only the mill's own plot, so a higher one can still drain down a ditch and sink."
      </Topic>
      <Topic title="Read the ditches">
        "White arrows show where water is running. A ditch turns violet when sinking has reversed its slope. Dig to share a mill, or dam to keep water in."
      </Topic>
      <section class="panel"><h3>"Keys"</h3><shortcuts.Sheet commands={keys.commands}/></section>
    </div>
    <footer><button class="primary" on.click={on.close()}>"Back to the polder"</button></footer>
  </dialog.Dialog>
}

view Topic(title: Str, children: view()) {
  <section class="panel"><h3>{title}</h3><p>children()</p></section>
}
