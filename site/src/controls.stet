// What the player has picked out on the map, and what their clicks there do.
import widgets/toasts
import ./news
import ./rules/crop { Crop }
import ./rules/district { District }
import ./rules/grid { PlotId, Row, plot_count }
import ./rules/order { Chore, Order, Refusal, basin_price, ditch_price, mill_price }
import ./session
import ./words

pub type Selection = nothing | plot(PlotId) | mill(border: Int)

pub type Tool = mill | basin | ditch | plan(Crop)

// What a use of the tool costs there and then. A plan's seed isn't bought until the sowing.
pub table Tool.price(self) -> Int {
  :mill    => mill_price
  :basin   => basin_price
  :ditch   => ditch_price
  :plan(_) => 0
}

pub fn Tool.label(self) -> Text {
  match self {
    :mill => "Mill ƒ{@price()}"
    :basin => "Basin ƒ{@price()}"
    :ditch => "Ditch ƒ{@price()}"
    :plan(crop) => words.seed_label(crop)
  }
}

var picked = Selection.nothing

// A mill that was picked may since have been pulled down, here or in another tab.
pub live selection: Selection = match @picked {
  :mill(border) if session.polder.mill_at(border) is none => :nothing
  else => @picked
}

tested claim if @selection is :mill(border) { session.polder.mill_at(border) is not none }

pub var tool: Tool? = none

// The row that the cross section cuts through.
pub var row: Row = 1

// The first of the two plots that a mill or a ditch goes between.
pub var anchor: PlotId? = none

pub fn start(district: District) {
  session.start(district)
  put_tool_away()
  @picked = :nothing
}

pub fn cut_through(chosen: Row) { @row = chosen }

fn select_plot(id: PlotId) {
  @picked = :plot(id)
  if id != grid.gate_basin { @row = grid.row_of(id) }
}

fn select_mill(index: Int) {
  border = session.polder.borders[index]
  @picked = :mill(index)
  @row = grid.row_of(border.landward())
}

pub fn toggle_tool(chosen: Tool) {
  @tool = if @tool == chosen { none } else { chosen }
  @anchor = none
}

pub fn put_tool_away() {
  @tool = none
  @anchor = none
}

// The building order that a click on this plot would complete.
pub fn building_order_for(id: PlotId) -> Order? {
  match try @tool {
    :basin => :make_basin(id)
    :mill => :build_mill(try @anchor, id)
    :ditch => :dig_or_dam(try @anchor, id)
    :plan(_) => none
  }
}

pub fn click_plot(id: PlotId) {
  if @tool is some(:plan(crop)) {
    plan_with_tool(id, crop)
  } else if @anchor == id {
    @anchor = none
  } else if building_order_for(id) is some(order) {
    build(order, id)
  } else {
    select_plot(id)
    if @tool is not none { start_from(id) }
  }
}

fn start_from(id: PlotId) {
  if @tool == :mill and not can_take_mill(id) {
    toasts.show(Refusal.needs_basin.message)
  } else {
    @anchor = id
  }
}

fn can_take_mill(id: PlotId) -> Bool {
  for other in 0..plot_count {
    if Order.build_mill(id, other).refusal(session.polder) is none { return true }
  }

  false
}

// The tool goes away after one use, so that a stray click doesn't spend anything.
fn build(order: Order, clicked: PlotId) {
  if not session.give(order) { return }
  put_tool_away()
  select_plot(clicked)
  if order is :build_mill(from, to) and session.polder.border_between(from, to) is some(border) {
    select_mill(border)
  }
}

// Plans are free, so the crop stays in hand.
fn plan_with_tool(id: PlotId, crop: Crop) {
  if session.give(:plan(id, crop)) { select_plot(id) }
}

pub fn click_mill(border: Int) {
  mill = session.polder.mill_at(border) else return
  select_mill(border)
  if not mill.has_miller { tend(border, :aim(session.weather.wind.from)) }
}

pub fn turn_next_mill() {
  wind = session.weather.wind
  next = session.polder.borders.find_where(border => border.needs_turning(wind)) else return
  click_mill(next)
}

pub fn tend(border: Int, chore: Chore) { _ = session.give(:tend(border, chore)) }

pub fn plan(id: PlotId, crop: Crop) { _ = session.give(:plan(id, crop)) }

// A half-made order is dropped, since the basin that it was meant for may have gone.
pub fn undo() {
  undone = session.undo() else return
  @anchor = none
  news.announce_undo(undone, session.game)
}
