// The bead as a drawing for a pen plotter: one path, at its real size.
import ./plan/bead { Bead }
import ./rules/shape { columns, rows }

pub fn svg(whole: Bead) -> Text {
  points =
    whole.knots.map(knot => "{F64(knot.place.x).to_fixed(2)},{F64(knot.place.y).to_fixed(2)}")
  """
    <svg xmlns="http://www.w3.org/2000/svg" width="{columns}mm" height="{rows}mm" viewBox="0 0 {columns} {rows}">
    <polyline fill="none" stroke="black" stroke-width="0.5" points="{points.join(" ")}"/>
    </svg>
    """
}
