// Each crop's seed, and its growth in an hour.
import fields
import extra/data_table
import ../rules/crop { Crop, gain }
import ../rules/plot { Wetness }

pub data CropRow { crop: Text, seed: Text, parched: Text, moist: Text, soggy: Text, flooded: Text }
pub CropRow is fields.Fields

fn growth(crop: Crop, wetness: Wetness) -> Text {
  if crop == :tulips and wetness == :flooded { return "drowned" }
  "{gain(crop, wetness)}".replace("-", "−")
}

fn crop_row(crop: Crop) -> CropRow {
  CropRow {
    crop: crop.label,
    seed: if crop.seed == 0 { "free" } else { "ƒ{crop.seed}" },
    parched: growth(crop, :parched),
    moist: growth(crop, :moist),
    soggy: growth(crop, :soggy),
    flooded: growth(crop, :flooded),
  }
}

pub view CropTable() {
  live rows = Crop.all.map(crop_row)
  live columns = [
    data_table.column("crop", "Crop", sortable: false),
    data_table.column("seed", "Seed", sortable: false),
  ] + Wetness.all.map(wetness => data_table.column(wetness.name, wetness.label, sortable: false))
  live table = data_table.table(@rows, row => row.crop, @columns)

  <data_table.Table table={@table} label="Growth in an hour" cards={false}/>
}
