// The best finished game in each district.
import json { Json }
import storage
import ./rules/district { District }
import ./rules/game { Game }
import ./rules/score

pub data Record { district: District, stars: Int where 0 <= it <= 3, sacks: Int }

pub Record is Json

live saved = storage.slot("records", List<Record>())

pub fn best_in(district: District) -> Record? {
  @saved.value.first_where(record => record.district == district)
}

pub fn enter(game: Game) {
  result = score.of(game)
  record = Record {
    district: game.district,
    stars: result.stars(game.district),
    sacks: result.sacks,
  }

  @saved.change(records => keep_best(edit records, record))
}

// Stars count first, and sacks settle a tie.
fn keep_best(edit records: List<Record>, record: Record) {
  index =
    records.find_where(other => other.district == record.district) else return records.push(record)
  if (record.stars, record.sacks) > (records[index].stars, records[index].sacks) {
    records[index] = record
  }
}

test "each district keeps its own best" {
  var records = List<Record>()
  for (stars, sacks) in [(2, 1600), (3, 1400), (3, 1450), (2, 1700)] {
    keep_best(edit records, Record { district: :diepmeer, stars, sacks })
  }

  keep_best(edit records, Record { district: :veenhoek, stars: 0, sacks: 3 })
  expect records.map(record => record.sacks) == [1450, 3]
}
