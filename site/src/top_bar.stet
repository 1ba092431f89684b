// The bar along the top, with the date, the purse, the goals and the clock's controls.
import icons { Icon }
import ./rules/calendar { year_of, years }
import ./rules/score
import ./session { Speed }

pub view TopBar(children: view()) {
  <header class="top-bar">
    <h1>"Below the Sea"</h1>
    <p id="date">"Year {year_of(session.shown_hour)} of {years} · {session.season.label}"</p>
    <p id="purse">
      <Icon name={icons.coins}/>{session.game.guilders.with_noun("guilder", "guilders")}
    </p>
    <Goals/>
    if session.is_unsaved { <span class="badge danger">"Not saved"</span> }
    if not session.game.is_over() { <ClockControls/> }
    <div class="row menu">children()</div>
  </header>
}

view Goals() {
  live so_far = score.of(session.game)

  <ul class="goals" aria-label="Goals">
    <li class.met={@so_far.meets(:harvest, session.game)}>
      <Icon name={icons.wheat}/>
      "{@so_far.sacks.with_commas()} of {session.game.sacks_goal().with_commas()} sacks"
    </li>
    <li
      class.missed={not @so_far.meets(:land, session.game)}
      tabindex="0"
      data-tip="How far the land has fallen, on average"
    >
      <Icon name={icons.arrow_down_to_line}/>
      "Sunk {@so_far.fall} cm, limit {session.game.district.fall_goal}"
    </li>
    <li class.missed={not @so_far.meets(:town, session.game)}>
      <Icon name={icons.house}/>
      if @so_far.meets(:town, session.game) { "Town dry" } else { "Town has flooded" }
    </li>
  </ul>
}

view ClockControls() {
  <div class="row clock">
    <button class="primary play" on.click={session.play_or_pause()}>
      if session.is_playing {
        <Icon name={icons.pause}/>"Pause"
      } else {
        <Icon name={icons.play}/>"Play"
      }
    </button>
    <div class="segmented" role="group" aria-label="Speed">
      for speed in Speed.all {
        <button aria-pressed={speed == session.speed} on.click={session.set_speed(speed)}>
          {speed.label}
        </button>
      }
    </div>
  </div>
}
