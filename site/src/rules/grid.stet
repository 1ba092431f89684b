// How the plots are laid out. The gate basin runs the length of the sea wall, and four rows of five
// plots stretch east from it.

pub const rows = 4
pub const columns = 5
pub const plot_count = 1 + rows * columns

pub type PlotId = Int where 0 <= it < plot_count
pub type Row = Int where 0 <= it < rows

pub const gate_basin: PlotId = 0

pub fn plot_at(row: Row, column: Int) -> PlotId { 1 + row * columns + column }

// The gate basin counts as being in the first row, and in column -1.
pub fn row_of(id: PlotId) -> Row { (id - 1) / columns }
pub fn column_of(id: PlotId) -> Int { (id - 1) % columns }

pub fn row_name(row: Row) -> Str { ["A", "B", "C", "D"][row] }

pub fn name(id: PlotId) -> Text {
  if id == gate_basin { "the gate basin" } else { "{row_name(row_of(id))}{column_of(id) + 1}" }
}

// A row's plots, from the sea inland, without the gate basin.
pub fn plots_in(row: Row) -> List<PlotId> {
  List.filled_by(columns, column => plot_at(row, column))
}

// Every pair of neighbors, nearest the sea first, so that water makes room for what follows it.
pub const neighbors: List<(PlotId, PlotId)> = list_neighbors()

pub proof fn no_pair_is_repeated() {
  claim every index, pair in neighbors {
    every other_index, other in neighbors {
      index == other_index or (other != pair and other != (pair.1, pair.0))
    }
  }
}

fn list_neighbors() -> List<(PlotId, PlotId)> {
  var pairs = List<(PlotId, PlotId)>()
  for column in 0..columns {
    for row in 0..rows {
      id = plot_at(row, column)
      pairs.push((id, if column == 0 { gate_basin } else { plot_at(row, column - 1) }))
      if row > 0 { pairs.push((id, plot_at(row - 1, column))) }
    }
  }

  pairs
}

expect [name(1), name(5), name(6), name(20)] == ["A1", "A5", "B1", "D5"]
expect neighbors.size == 35
expect neighbors.count(pair => pair.1 == gate_basin) == 4

test "two plots have one border if they lie side by side, and none otherwise" {
  for a in 1..plot_count {
    for b in 0..plot_count {
      is_by_wall = a is 1 | 6 | 11 | 16
      is_beside = if b == gate_basin {
        is_by_wall
      } else {
        b == a - 5 or (b == a - 1 and not is_by_wall)
      }

      expect neighbors.count(pair => pair == (a, b)) == (if is_beside { 1 } else { 0 })
    }
  }
}
