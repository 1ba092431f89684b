// The part of a field's panel that's about its crops.
import ../controls
import ../rules/crop { Crop }
import ../rules/grid { PlotId }
import ../rules/plot { Plot }
import ../session
import ../words

pub view CropPanel(id: PlotId, plot: Plot) {
  <div class="plan">
    <span>"Plan"</span>
    <div class="segmented" role="group" aria-label="Plan">
      for crop in Crop.all {
        <button
          aria-label="Plan {words.seed_label(crop)}"
          aria-pressed={crop == plot.plan}
          on.click={controls.plan(id, crop)}
        >
          {words.seed_label(crop)}
        </button>
      }
    </div>
  </div>
  if session.game.last_yield(id) is some(last) {
    <small id="last-year">
      <strong>
        "Last year's {last.crop.name} gave {last.sacks_of(last.crop).with_noun("sack", "sacks")}."
      </strong>
      " Grain would have given {last.grain}, hay {last.hay} and tulips {last.tulips}."
    </small>
  }
}
