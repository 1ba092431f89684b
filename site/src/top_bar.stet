// The bar along the top, with the date, the purse and the clock's controls.
import icons { Icon }
import ./rules/calendar { year_of, years }
import ./session { Speed }

pub view TopBar() {
  <header class="top-bar">
    <h1>"Below the Sea"</h1>
    <p id="date">"Year {year_of(session.shown_hour)} of {years} · {session.season.label}"</p>
    <p id="purse">
      <Icon name={icons.coins}/>{session.game.guilders.with_noun("guilder", "guilders")}
    </p>
    if not session.game.is_over() { <ClockControls/> }
  </header>
}

view ClockControls() {
  <div class="row clock">
    <button class="primary play" on.click={session.play_or_pause()}>
      if session.is_playing {
        <Icon name={icons.pause}/>"Pause"
      } else {
        <Icon name={icons.play}/>"Play"
      }
    </button>
    <div class="segmented" role="group" aria-label="Speed">
      for speed in Speed.all {
        <button aria-pressed={speed == session.speed} on.click={session.set_speed(speed)}>
          {speed.label}
        </button>
      }
    </div>
  </div>
}
