// The polder from above, drawn from back to front.
import ../rules/grid { plot_count }
import ../session
import ./coast { Coast }
import ./land { Land }

pub view PolderMap() {
  <div class="scene {session.season.name}" class.paused={not session.is_running}>
    <svg class="map" viewBox="-570 -140 1270 710" role="group" aria-label="Map of the polder">
      <Coast/>
      for id in 1..plot_count { <Land id={id}/> }
    </svg>
    <div class="rain" style.opacity="{min(100, Int(session.weather.rain) * 35)}%"></div>
  </div>
}
