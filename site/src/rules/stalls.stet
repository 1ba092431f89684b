// The mills' past stalls.
import ./calendar { Hour }
import ./polder { Crossing }

// A mill at its limit stalls and starts from hour to hour, so a stall is shown for this long after.
const hours_to_show_a_stall = 6

// For each mill that has stalled, by its border, the hour in which it last did.
pub type LastStalls = Map<Int, Hour>

pub fn note(edit last_stalls: LastStalls, crossings: [Crossing], now: Hour) {
  claim every border, hour in last_stalls {
    (old last_stalls).get(border) == hour
      or (hour == now and crossings.get(border)?.work == some(:stalled))
  }

  for border, crossing in crossings {
    if crossing.work == :stalled { last_stalls[border] = now }
  }
}

// The borders whose mills stall in the coming hour, or have lately.
pub fn to_show(last_stalls: LastStalls, outlook: [Crossing], now: Hour) -> List<Int> {
  var found = List<Int>()
  for border, crossing in outlook {
    has_lately = last_stalls.get(border) is some(hour) and now - hour <= hours_to_show_a_stall
    if crossing.work == :stalled or has_lately { found.push(border) }
  }

  found
}

pub fn forget(edit last_stalls: LastStalls, border: Int) { _ = last_stalls.swap_remove(border) }

// Gives one border the past stall that it had `earlier`, if any.
pub fn put_back(edit last_stalls: LastStalls, border: Int, earlier: LastStalls) {
  forget(edit last_stalls, border)
  if earlier.get(border) is some(hour) { last_stalls[border] = hour }
}
