// The wind, the rain and the tides of the next two seasons.
import ../drawing { Spot, line }
import ../rules/calendar { hours_per_tide }
import ../rules/grid { gate_basin }
import ../rules/weather { Wind }
import ../session

const hours_ahead = 48
const hour_width = 6

fn sea_y(height: Int) -> F64 { 88.0 - F64(height) / 4.0 }

// The wind shifts at high tide. A mark needs six hours' width before the next one, or the edge.
fn has_wind_mark(now: Int, ahead: Int) -> Bool {
  since_shift = (now + ahead) % hours_per_tide
  if ahead == 0 { since_shift <= 6 } else { since_shift == 0 and ahead + 6 <= hours_ahead }
}

pub view Forecast() {
  live hours = session.game.forecast(hours_ahead + 1)
  live tide = List.filled_by(@hours.size, ahead => Spot {
    x: F64(ahead * hour_width),
    y: sea_y(@hours[ahead].sea),
  })

  <section class="panel forecast">
    <h2>"Coming weather"</h2>
    <svg
      viewBox="0 0 {hours_ahead * hour_width} 112"
      role="img"
      aria-label="The wind, rain and tides of the next two seasons"
    >
      <path class="tide" d="{line(@tide)}V112H0z"/>
      <path
        class="basin-line"
        d="M0 {sea_y(session.polder.plots[gate_basin].level())}h{hours_ahead * hour_width}"
      />
      for ahead, coming in @hours key ahead {
        if coming.rain > 0 {
          <rect
            class="shower"
            x={ahead * hour_width}
            y="22"
            width="4"
            height={Int(coming.rain) * 5}
          />
        }
        if has_wind_mark(session.game.hour, ahead) {
          <WindMark wind={coming.wind} x={ahead * hour_width}/>
        }
      }
    </svg>
    <p class="legend">
      <span class="key-rain">"Rain"</span>
      <span class="key-sea">"Sea"</span>
      <span class="key-basin">"Gate opens below"</span>
    </p>
    <label>
      <input
        type="checkbox"
        checked={session.waits_for_turning}
        on.change={session.set_waits_for_turning(checked)}
      />
      "Pause when mills need turning"
    </label>
    <label>
      <input
        type="checkbox"
        checked={session.waits_after_harvest}
        on.change={session.set_waits_after_harvest(checked)}
      />
      "Pause after each harvest"
    </label>
  </section>
}

view WindMark(wind: Wind, x: Int) {
  <g class="wind-mark" transform="translate({x + 8} 10)">
    <path transform="rotate({wind.from.degrees()})" d="M0 8L-5 0h3.5v-8h3v8H5z"/>
    <text x="10" y="4">{wind.from.short}</text>
  </g>
}
