// Water that runs downhill by itself: along a ditch, over a bank, or out through the sea gate.
import ./plot { Plot }

const gate_capacity = 90

// The units that run along a ditch in an hour.
pub fn along_ditch(source: Plot, target: Plot) -> Int {
  downhill(source, target, max(source.bed(), target.bed()))
}

// The units that spill over the bank between two plots in an hour.
pub fn over_bank(source: Plot, target: Plot) -> Int {
  downhill(source, target, max(source.rim(), target.rim()))
}

fn downhill(source: Plot, target: Plot, sill: Int) -> Int {
  claim 0 <= result <= source.water

  // Water never runs uphill, nor so fast that it piles up higher than where it came from.
  claim if result > 0 { source.level() - result >= target.level() + result }

  head = source.level() - max(sill, target.level())
  min(source.water, max(0, head) / 3)
}

// The tide works the gate, whose doors only swing outward.
pub fn is_gate_open(basin: Plot, sea: Int) -> Bool { sea < basin.level() }

// The units that leave by the sea gate in an hour.
pub fn through_gate(basin: Plot, sea: Int) -> Int {
  claim 0 <= result <= basin.water
  claim (result > 0) == (sea < basin.level() and basin.water > 0)

  // Even the last unit to leave stood above the sea.
  claim if result > 0 {
    basin.bed() + (basin.water - result) / basin.kind.area >= sea
  }

  if not is_gate_open(basin, sea) { return 0 }
  above_sea = (basin.level() - sea) * basin.kind.area
  min(gate_capacity, min(above_sea, basin.water))
}
