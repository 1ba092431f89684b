// What stands between two neighboring plots.
import json { Json }
import ./grid { PlotId }
import ./mill { Mill }
import ./weather { Wind }

pub type Works = bank | ditch | mill(Mill)

// A mill lifts from `from` to `to`. For a bank or a ditch, their order doesn't matter.
pub data Border { from: PlotId, to: PlotId, works: Works = :bank }

pub Works is Json
pub Border is Json

pub fn Border.joins(self, a: PlotId, b: PlotId) -> Bool {
  (@from == a and @to == b) or (@from == b and @to == a)
}

pub fn Border.touches(self, id: PlotId) -> Bool { @from == id or @to == id }

// The plot to the east or the south, which is never the gate basin.
pub fn Border.landward(self) -> PlotId { max(@from, @to) }

pub fn Border.mill(self) -> Mill? {
  if @works is :mill(found) { found } else { none }
}

pub fn Border.needs_turning(self, wind: Wind) -> Bool {
  @works is :mill(found) and found.needs_turning(wind)
}

// The plot that can be drained into `outlet` across this border.
pub fn Border.source_for(self, outlet: PlotId) -> PlotId? {
  if @works != :bank and @to == outlet { return @from }
  if @works == :ditch and @from == outlet { @to } else { none }
}
