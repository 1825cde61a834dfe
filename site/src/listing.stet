// The batches as a decorator reads them, in the saved list and on the panel.
import ./rules/bag { Batch, Flavor }
import ./rules/segment { ticks_per_mm }

pub fn text(batches: [Batch]) -> Text {
  var lines = ""
  for i, batch in batches { lines += "{i + 1}. {label(batch)}\n" }
  lines
}

// The length is rounded to the nearest millimeter.
pub fn label(batch: Batch) -> Text {
  millimeters = (batch.length + ticks_per_mm / 2) / ticks_per_mm
  "{batch.flavor.label} {millimeters / 10}.{millimeters % 10} cm"
}

// All of each color that's used, in the order of the swatches.
pub fn totals(batches: [Batch]) -> List<Batch> {
  Flavor.all.filter_map(flavor => {
    length = batches.sum(batch => if batch.flavor == flavor { batch.length } else { 0 })
    if length > 0 { Batch { flavor, length } } else { none }
  })
}
