// The best finished game in each district.
import json { Json }
import storage
import ./rules/district { District }
import ./rules/game { Game }
import ./rules/score

pub data Record { district: District, stars: Int where 0 <= it <= 3, sacks: Int }

pub Record is Json

live saved = storage.slot("records", List<Record>(), from_text: from_save, shows_notice: false)

pub live is_unsaved = @saved.has_failed

// If the list can't be read whole, each entry is judged alone, so that a bad one costs no others.
fn from_save(text: Str) -> List<Record>? {
  readable = json.try_decode<List<Record>>(text)
    else entries_in(text).filter_map(entry => json.try_decode<Record>(entry))
  readable.filter(record => record.sacks >= 0)
}

fn entries_in(text: Str) -> List<Text> {
  if json.try_decode<List<json.RawJson>>(text) is some(entries) {
    return entries.map(entry => entry.json())
  }

  // An entry has broken the list's syntax. A record has no braces inside it, so those still mark it
  // out.
  var found = List<Text>()
  for piece in text.split('{') {
    if piece.cut('}') is (fields, some(_)) { found.push("\{{fields}}") }
  }

  found
}

pub fn best_in(district: District) -> Record? {
  @saved.value.first_where(record => record.district == district)
}

// Saves this game's record if it's over, along with any that an earlier save failed to keep.
pub fn keep(game: Game) {
  var unsaved = if @saved.has_failed { copy @saved.value } else { List<Record>() }
  if game.is_over() { unsaved.push(record_of(game)) }
  if unsaved.is_empty() { return }
  @saved.change(records => {
    for record in unsaved { keep_best(edit records, record) }
  })
}

fn record_of(game: Game) -> Record {
  result = score.of(game)
  Record { district: game.district, stars: result.stars(game), sacks: result.sacks }
}

// Stars count first, and sacks settle a tie.
fn keep_best(edit records: List<Record>, record: Record) {
  index =
    records.find_where(other => other.district == record.district) else return records.push(record)
  if (record.stars, record.sacks) > (records[index].stars, records[index].sacks) {
    records[index] = record
  }
}

test "each district keeps its own best" {
  var records = List<Record>()
  for (stars, sacks) in [(2, 1600), (3, 1400), (3, 1450), (2, 1700)] {
    keep_best(edit records, Record { district: :diepmeer, stars, sacks })
  }

  keep_best(edit records, Record { district: :veenhoek, stars: 0, sacks: 3 })
  expect records.map(record => record.sacks) == [1450, 3]
}
