// A compass that lies in the same plane as the map, so its arrow points the way the wind blows
// there.
import ./map/camera { Place }
import ./rules/compass { Point }
import ./rules/weather { force_name }
import ./session

pub view WindVane() {
  live wind = session.weather.wind

  <div class="wind-vane">
    <svg viewBox="-66 -46 132 92" aria-hidden="true">
      <g transform={Place { east: 0.0, south: 0.0 }.flat(0)}>
        <circle r="32"/>
        <path
          transform="rotate({@wind.from.degrees()})"
          d="M0 30L-12 8h8v-22l-5-14 9 5 9-5-5 14V8h8z"
        />
      </g>
      for point in [Point.north, :east, :south, :west] {
        step = camera.step_toward(point)
        <text x={step.x * 62.0} y={step.y * 64.0 + 4.0}>{point.short}</text>
      }
    </svg>
    <p id="wind"><strong>{force_name(@wind.force)}</strong>" from the {@wind.from.label}"</p>
  </div>
}
