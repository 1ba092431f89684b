// Where the names, the plans' marks and the mills' flags go, so that none hides another.
import ../drawing { Spot }
import ../rules/border { Border }
import ../rules/grid { PlotId, gate_basin }
import ../rules/plot { Plot }
import ../rules/polder { Polder }
import ./camera

// A rectangle, by its middle and how far it reaches to each side.
pub data Area { middle: Spot, across: F64, down: F64 }

fn Area.overlaps(self, other: Area) -> Bool {
  (@middle.x - other.middle.x).abs() < @across + other.across
    and (@middle.y - other.middle.y).abs() < @down + other.down
}

fn Area.is_clear_of(self, others: [Area]) -> Bool { not others.any(other => @overlaps(other)) }

pub fn name_of(id: PlotId, plot: Plot) -> Text {
  if id == gate_basin { return plot.kind.label }
  if plot.is_shrinking() { "{grid.name(id)} ▼{plot.sunk}" } else { grid.name(id) }
}

// The gate basin is named at its near end, in front of any mill. Another plot's name stands aside
// for a mill on its near side, whose tower rises to the middle of the plot.
pub fn name_area(polder: Polder, id: PlotId) -> Area {
  plot = polder.plots[id]
  if id == gate_basin {
    return Area { middle: camera.spot(-0.3, 3.88, -50), across: 48.0, down: 11.0 }
  }

  has_mill = polder.borders.any(
    border => border.works is :mill(_)
      and border.touches(id)
      and border.landward() == id + grid.columns
  )
  middle = camera.patch_of(id).middle().at(camera.surface(plot))
  Area {
    middle: middle.moved(if has_mill { 20.0 } else { 0.0 }, 0.0),
    across: 4.0 + 6.0 * F64(name_of(id, plot).char_count()),
    down: 11.0,
  }
}

// A field is marked if its plan isn't the crop that's drawn there.
pub fn mark_area(polder: Polder, id: PlotId) -> Area? {
  if polder.plots[id].plan == polder.plots[id].crop { return none }
  Area { middle: name_area(polder, id).middle.moved(0.0, 25.0), across: 21.0, down: 13.0 }
}

pub fn footing(polder: Polder, border: Border) -> Int { polder.plots[border.to].ground() + 45 }

pub fn foot_of(polder: Polder, border: Border) -> Spot {
  camera.between(border.from, border.to).at(footing(polder, border))
}

fn flag_area(middle: Spot) -> Area { Area { middle, across: 42.0, down: 12.0 } }

fn tower_area(foot: Spot) -> Area {
  Area { middle: foot.moved(0.0, -24.0), across: 12.0, down: 28.0 }
}

fn writing(polder: Polder) -> List<Area> {
  var areas = List<Area>()
  for id in 0..grid.plot_count {
    areas.push(name_area(polder, id))
    if mark_area(polder, id) is some(mark) { areas.push(mark) }
  }

  areas
}

// A flag hangs this far below its mill's foot, if there's room.
const flag_drop = 17.0

// The ways that a flag can stand aside, shortest first.
const shifts: List<Spot> = List
  .filled_by(21 * 21, index => (index % 21 - 10, index / 21 - 10))
  .sorted_by(((right, down)) => right * right + down * down)
  .map(((right, down)) => Spot { x: F64(right) * 8.0, y: F64(down) * 8.0 })

// Gives a place for the flag of the mill on each of these borders, in the same order.
pub fn flag_spots(polder: Polder, flagged: [Int]) -> List<Spot> {
  var taken = writing(polder)
  var spots = flagged.map(index => foot_of(polder, polder.borders[index]).moved(0.0, flag_drop))
  mills = polder.borders.filter(border => border.works is :mill(_))
  towers = mills.map(border => tower_area(foot_of(polder, border)))

  // The flags that needn't move go first, so that no other takes their place.
  has_room =
    spots.map(spot => flag_area(spot).is_clear_of(taken) and flag_area(spot).is_clear_of(towers))
  for turn in List.filled_by(spots.size, turn => turn).sorted_by(turn => not has_room[turn]) {
    usual = spots[turn]

    // In a crowd, it's better to cover some of a tower than any writing.
    spots[turn] = free_spot(usual, taken, towers) else free_spot(usual, taken, []) else usual
    taken.push(flag_area(spots[turn]))
  }

  spots
}

fn free_spot(usual: Spot, taken: [Area], towers: [Area]) -> Spot? {
  for shift in shifts {
    area = flag_area(usual.moved(shift.x, shift.y))
    if area.is_clear_of(taken) and area.is_clear_of(towers) { return area.middle }
  }

  none
}
