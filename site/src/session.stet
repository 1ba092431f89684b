// The game that's being played, and the clock that drives it.
import storage
import widgets/toasts
import ./news
import ./records
import ./rules/calendar { last_hour, season_of }
import ./rules/district { District }
import ./rules/game { Game }
import ./rules/order { Order }
import ./rules/save { from_save }
import ./rules/undo { LastOrder, UndoableGame }

pub table Speed | label: Str | hour_ms: Int {
  slow          | "1×"       | 800
  brisk         | "2×"       | 400
  fast          | "4×"       | 200
}

live saved = storage.slot(
  "game",
  Game(:molenwaard),
  from_text: from_save,
  on.outside_change: follow_other_tab(),
)

pub live is_unsaved = @saved.has_failed or records.is_unsaved

// This is kept apart from the slot, so that play can go on in a browser that won't save.
var played = UndoableGame(@saved.value)
pub var is_playing = false
pub var speed = Speed.slow
pub var waits_for_turning = false
pub var waits_after_harvest = true

pub live game = @played.game
pub live can_undo = @played.on_offer is not none
pub live polder = @game.polder
pub live weather = @game.weather()
pub live outlook = @game.outlook()
pub live stalling_mills = @game.stalling_mills()

// A finished game goes on showing its last autumn.
pub live shown_hour = min(@game.hour, last_hour - 1)
pub live season = season_of(@shown_hour)

pub live is_running = @is_playing and not @game.is_over()
pub live has_progress = not @game.is_over() and @game != Game(@game.district)

// These are cases, and not closures, since a closure that edits the game makes every hour slower.
type Change = start(District) | give(Order) | undo | advance

// Every change that this tab makes to the game is made here, so that it's saved. If it's refused,
// this tells the player why and returns false.
fn change(wanted: Change) -> Bool {
  match wanted {
    :start(district) => @played = UndoableGame(Game(district))
    :give(order) => @played.give(order)
    :undo => _ = @played.undo()
    :advance => @played.advance()
  } catch reason {
    toasts.show(reason.message)
    return false
  }

  @saved.set(@game)
  true
}

// Returns false if the order was refused.
pub fn give(order: Order) -> Bool { change(:give(order)) }

// Returns what was undone, or none if nothing was.
pub fn undo() -> LastOrder? {
  offered = try @played.on_offer
  if change(:undo) { offered } else { none }
}

pub fn start(district: District) {
  _ = change(:start(district))
  pause()
}

pub fn pause() { @is_playing = false }

pub fn play_or_pause() { @is_playing = not @is_playing }

pub fn set_speed(chosen: Speed) { @speed = chosen }

pub fn set_waits_for_turning(waits: Bool) { @waits_for_turning = waits }

pub fn set_waits_after_harvest(waits: Bool) { @waits_after_harvest = waits }

// Whichever tab saved last has the game, so two clocks never run it at once. This change isn't
// saved again, since that would take the game back.
fn follow_other_tab() {
  found = @saved.found else return
  @played = UndoableGame(found)
  pause()
}

// This runs only as the page opens, since a game that's open goes on whatever becomes of its save.
task report_refused_save {
  if @saved.is_unreadable {
    toasts.show(
      "The saved game couldn't be read, so a new one has begun.",
      kind: :warning,
      duration: 0s,
    )
  }
}

fn pass_hour() {
  earlier = copy @game
  _ = change(:advance)
  news.announce(earlier, @game)
  has_shifted = @weather.wind.from != earlier.weather().wind.from
  if @waits_for_turning and has_shifted and @game.mills_to_turn() > 0 { pause() }
  if @waits_after_harvest and @game.is_between_years() { pause() }
}

// This also runs as the page opens, in case the game was saved and its record wasn't.
task keep_records {
  restart on @game

  records.keep(@game)
}

task keep_time {
  run while @is_running

  loop {
    await sleep(Duration.from_ms(@speed.hour_ms))

    // The hour may end before `watch_for_absence` has heard that the page is hidden.
    if Window.is_visible() { pass_hour() } else { handle_absence() }
  }
}

// A page that's left may be frozen before it can act, so coming back counts as well as going.
task watch_for_absence {
  loop {
    await Window.wait_for(["visibilitychange", "pagehide"])
    handle_absence()
  }
}

// Nobody should come back to find their town drowned. And a tab that was frozen hasn't heard what
// the others saved.
fn handle_absence() {
  pause()
  @saved.read_again()
}
