// The polder from above, drawn from back to front.
import ../rules/grid { plot_count }
import ../session
import ./coast { Coast }
import ./labels { Labels }
import ./land { Land }
import ./markers { Current, Offer, PlotButton }
import ./windmill { Windmill }

pub view PolderMap() {
  <div class="scene {session.season.name}" class.paused={not session.is_running}>
    <svg class="map" viewBox="-550 -100 1245 680" role="group" aria-label="Map of the polder">
      <Clouds/>
      <Coast/>
      for id in 1..plot_count { <Land id={id}/> }
      for id in 0..plot_count { <PlotButton id={id}/> }
      <Waterworks/>
      <Labels/>
      for id in 0..plot_count { <Offer id={id}/> }
    </svg>
    <div class="rain" style.opacity="{min(100, Int(session.weather.rain) * 35)}%"></div>
  </div>
}

view Waterworks() {
  for index, border in session.polder.borders key index {
    run = session.outlook[index].run
    if run != 0 { <Current border={border} run={run}/> }
  }
  for index, border in session.polder.borders key index {
    mill = border.mill() else continue
    work = session.outlook[index].work else continue
    <Windmill index={index} border={border} mill={mill} work={work}/>
  }
}

view Clouds() {
  <g class="clouds">
    for index, (x, y) in [(-560, 0), (110, -45), (640, 450), (-330, 510), (690, 90)] key index {
      <path d="M{x} {y}a18 18 0 0 1 8-34a28 28 0 0 1 52-10a22 22 0 0 1 34 12a16 16 0 0 1 6 32z"/>
    }
  </g>
}
