// The bead as a drawing for a pen plotter, at its real size: one path, or one for each batch.
import ./plan/bead { Bead }
import ./rules/bag { Batch, Flavor }
import ./rules/route { Route }
import ./rules/segment { Coordinate, Point, ticks_per_mm }
import ./rules/shape { columns, rows }

const sheet: Text = """
  <svg xmlns="http://www.w3.org/2000/svg" width="{columns}mm" height="{rows}mm" viewBox="0 0 {columns} {rows}">

  """
const pen_up: Text = "\"/>\n"
const opening: Text = sheet + pen_down("black")
const closing: Text = pen_up + "</svg>"

fn pen_down(color: Str) -> Text {
  "<polyline fill=\"none\" stroke=\"{color}\" stroke-width=\"0.5\" points=\""
}

pub fn svg(line: Route) -> Text {
  // The path reads back as the route's points, all of them and in order.
  claim result.starts_with(opening) and result.ends_with(closing)
  claim spells(result.bytes[opening.size..result.size - closing.size], line.points)

  opening + path(line.points) + closing
}

pub fn svg_in_color(line: Bead, batches: [Batch]) -> Text {
  var drawing = sheet
  for i, points in line.paths(batches) { drawing += polyline(points, batches[i].flavor) }
  drawing + "</svg>"
}

fn polyline(points: [Point], flavor: Flavor) -> Text {
  spec start = pen_down("#{flavor.hex.hex(6)}")
  claim result.starts_with(start) and result.ends_with(pen_up)
  claim if points.size > 0 {
    spells(result.bytes[start.size..result.size - pen_up.size], points)
  }

  pen_down("#{flavor.hex.hex(6)}") + path(points) + pen_up
}

fn path(points: [Point]) -> Text {
  claim if points.size > 0 { spells(result, points) }

  points.map(pair).join(" ")
}

fn pair(point: Point) -> Text {
  claim not result.bytes.has(' ') and is_pair(result, point)

  "{millimeters(point.x)},{millimeters(point.y)}"
}

fn millimeters(ticks: Coordinate) -> Text {
  claim not result.bytes.has(' ') and not result.bytes.has(',') and is_number(result, ticks)

  "{ticks / ticks_per_mm}.{(ticks % ticks_per_mm).zero_pad(2)}"
}

// ## How a plotter reads the path

spec fn spells(text: [u8], points: [Point]) -> Bool {
  pairs = text.parts(' ')
  pairs.size == points.size and every i in 0..points.size { is_pair(pairs[i], points[i]) }
}

spec fn is_pair(text: [u8], point: Point) -> Bool {
  numbers = text.parts(',')
  numbers.size == 2 and is_number(numbers[0], point.x) and is_number(numbers[1], point.y)
}

spec fn is_number(text: [u8], hundredths: Int) -> Bool {
  digits = text.parts('.')
  digits.size == 2
    and digits[1].size == 2
    and parsed_int(digits[0]) == some(hundredths / 100)
    and parsed_int(digits[1]) == some(hundredths % 100)
}
