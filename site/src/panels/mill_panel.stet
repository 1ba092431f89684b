// One mill's state, and the controls for tending it.
import ../controls
import ../rules/compass { Point }
import ../rules/mill { Mill, Setting, max_lift }
import ../rules/order { Chore, miller_price, salvage }
import ../session
import ../words

table explain(setting: Setting) -> Str {
  :full   => "Pumps all that it can, even if that parches the peat."
  :gentle => "Stops before the land beside it is parched."
  :braked => "Pumps nothing."
}

pub view MillPanel(index: Int) {
  fn tend(chore: Chore) { controls.tend(index, chore) }

  border = session.polder.borders[index]
  mill = border.mill() else return
  work = session.outlook[index].work else return
  needed = max(0, session.outlook[index].lift)

  <h2>{words.mill_name(border)}</h2>
  <p id="work" class.danger={work == :stalled}>{words.work(work)}</p>
  <dl class="figures"><div><dt>"Lift"</dt><dd>"{needed} of {max_lift} cm"</dd></div></dl>
  <div class="gauge lift"><span style.left="{min(100, needed * 80 / max_lift)}%"></span></div>
  <div class="segmented" role="group" aria-label="How hard it pumps">
    for setting in Setting.all {
      <button aria-pressed={setting == mill.setting} on.click={tend(:set(setting))}>
        {setting.label}
      </button>
    }
  </div>
  <small class="muted">{explain(mill.setting)}</small>
  <div class="chores">
    <Rose mill={mill} on.aim={tend(:aim(value))}/>
    <div class="stack">
      if mill.has_miller {
        <small>"Its miller keeps it in the wind."</small>
      } else {
        <button
          class="small"
          data-tip="A miller turns this mill for you, for good."
          disabled={session.game.guilders < miller_price}
          on.click={tend(:hire_miller)}
        >
          "Hire a miller ƒ{miller_price}"
        </button>
      }
      <button class="small" on.click={tend(:pull_down)}>"Pull down +ƒ{salvage}"</button>
    </div>
  </div>
}

view Rose(mill: Mill, on.aim: Point) {
  <div class="rose" role="group" aria-label="The way to face">
    <span class="needle" style.rotate="{mill.facing.degrees()}deg"></span>
    for point in Point.all {
      <button
        class="plain"
        class.windward={point == session.weather.wind.from}
        style.--angle="{point.degrees()}deg"
        aria-label="Face {point.label}"
        aria-pressed={point == mill.aim}
        disabled={mill.has_miller}
        on.click={on.aim(point)}
      >
        {point.short}
      </button>
    }
  </div>
}
