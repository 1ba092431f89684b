// What the player has picked out on the map, and what their clicks there do.
import widgets/toasts
import ./rules/grid { PlotId }
import ./rules/order { Chore, Order }
import ./session

pub type Selection = nothing | plot(PlotId) | mill(border: Int)

pub var selection = Selection.nothing

// If the order is refused, this tells the player why and returns false.
pub fn give(order: Order) -> Bool {
  session.give(order) catch reason {
    toasts.show(reason.message)
    return false
  }

  true
}

pub fn click_plot(id: PlotId) { @selection = :plot(id) }

pub fn click_mill(border: Int) {
  mill = session.polder.mill_at(border) else return
  @selection = :mill(border)
  if not mill.has_miller { tend(border, :aim(session.weather.wind.from)) }
}

pub fn tend(border: Int, chore: Chore) {
  if give(:tend(border, chore)) and chore == :pull_down { @selection = :nothing }
}
