// A mill on the map, which the player clicks to turn it into the wind.
import ../controls
import ../rules/border { Border }
import ../rules/compass { Point }
import ../rules/mill { Mill, Work }
import ../session
import ../words
import ./camera
import ./layout

pub view Windmill(index: Int, border: Border, mill: Mill, work: Work) {
  live place = camera.between(border.from, border.to)
  live footing = layout.footing(session.polder, border)
  live faces_away = camera.step_toward(mill.facing).y < 0.0

  <g
    class="mill"
    class.chosen={controls.selection == :mill(index)}
    class.turning={work.units() > 0}
    class.racing={work.units() >= 8}
    role="button"
    tabindex="0"
    aria-label={words.mill_name(border)}
    on.click={controls.click_mill(index)}
    on.keydown.enter={controls.click_mill(index)}
    on.keydown.space.prevent={controls.click_mill(index)}
  >
    <g transform="{@place.flat(@footing)} rotate({camera.heading(border.from, border.to).degrees()})">
      <circle class="yard" r="17"/>
      <path class="race" d="M-4 20V-24h-7L0-39l11 15H4V20z"/>
    </g>
    <g transform={@place.at(@footing).translate()}>
      if @faces_away { <Sails facing={mill.facing}/> }
      <Tower has_miller={mill.has_miller}/>
      if not @faces_away { <Sails facing={mill.facing}/> }
    </g>
  </g>
}

view Tower(has_miller: Bool) {
  <path class="reach" d="M-22 8v-66h44V8z"/>
  <path class="brick" d="M-15 0q15 9 30 0v-8h-30z"/>
  <path class="thatch" d="M-16-7q16 8 32 0q-7-14-8-35h-16q-1 21-8 35z"/>
  <path class="shade" d="M5 4q6-1 10-4v-7q-6-14-7-35h-5z"/>
  <path
    class={if has_miller { "roof" } else { "slate" }}
    d="M-10-41q10 4 20 0q0-13-10-14q-10 1-10 14z"
  />
  <path class="trim" d="M-6 4v-11h6V5zM-4-26h4v6h-4z"/>
}

// The sails are drawn flat, and then skewed into the upright plane that's square to their facing.
view Sails(facing: Point) {
  ahead = camera.step_toward(facing)
  across = camera.step_toward(facing.turned(2))

  // Sails that are nearly edge on are drawn wider than they would look, so that they still show.
  breadth = across.x / across.x.abs().sqrt()

  <g transform="matrix({breadth} {across.y * 0.7} 0 1 {ahead.x * 12.0} {ahead.y * 12.0 - 45.0})">
    <g class="sails">
      <g>
        for angle in [45, 135, 225, 315] {
          <path transform="rotate({angle})" d="M0 0V-38H10V-9H0M0-16h10M0-23h10M0-30h10"/>
        }
      </g>
    </g>
    <circle class="roof" r="3"/>
  </g>
}
