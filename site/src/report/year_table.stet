// The whole polder's figures, year by year.
import fields
import extra/data_table
import ../rules/harvest { Harvest }
import ../rules/score { average_fall }
import ../session

pub data YearRow { year: Int, sacks: Int, seed: Int, fall: Int, flooded_hours: Int }
pub YearRow is fields.Fields

fn year_row(year: Int, harvest: Harvest) -> YearRow {
  YearRow {
    year,
    sacks: harvest.sacks.sum(),
    seed: harvest.seed,
    fall: average_fall(harvest.sunk),
    flooded_hours: harvest.flooded_hours,
  }
}

pub view YearTable() {
  live rows = List.filled_by(
    session.game.harvests.size,
    index => year_row(index + 1, session.game.harvests[index]),
  )
  live columns = [
    data_table.column("year", "Year"),
    data_table.column("sacks", "Sacks", numeric: true),
    data_table.column("seed", "Seed (ƒ)", numeric: true),
    data_table.column("fall", "Average fall so far (cm)", numeric: true),
    data_table.column("flooded_hours", "Town flooded (hours)", numeric: true),
  ]
  live table = data_table.table(@rows, row => "{row.year}", @columns)

  <data_table.Table table={@table} label="Year by year" cards={false}/>
}
