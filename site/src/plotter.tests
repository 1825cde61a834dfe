import ./kitchen { with_cherry_wings, with_striped_slate }
import ./plan/bead { bead_through, route_through }
import ./rules/stretches { in_ticks }

test "the drawing is the whole line, in millimeters, on a sheet the size of the board" {
  expect svg(route_through([(5, 1000), (12_345, 1007), (29_999, 22_990)])) == """
    <svg xmlns="http://www.w3.org/2000/svg" width="300mm" height="230mm" viewBox="0 0 300 230">
    <polyline fill="none" stroke="black" stroke-width="0.5" points="0.05,10.00 123.45,10.07 299.99,229.90"/>
    </svg>
    """
}

test "each batch has its own path, though it may end on a point or share a step with others" {
  line = bead_through([(1000, 1000), (1300, 1400), (1300, 3400), (1100, 3400)])
  batches = in_ticks([(:vanilla, 500), (:cherry, 601), (:mint, 700), (:cherry, 899)])
  expect svg_in_color(line, batches) == """
    <svg xmlns="http://www.w3.org/2000/svg" width="300mm" height="230mm" viewBox="0 0 300 230">
    <polyline fill="none" stroke="#fff3dc" stroke-width="0.5" points="10.00,10.00 13.00,14.00 13.00,14.00"/>
    <polyline fill="none" stroke="#e0233f" stroke-width="0.5" points="13.00,14.00 13.00,20.01"/>
    <polyline fill="none" stroke="#2fbf9b" stroke-width="0.5" points="13.00,20.01 13.00,27.01"/>
    <polyline fill="none" stroke="#e0233f" stroke-width="0.5" points="13.00,27.01 13.00,34.00 11.00,34.00"/>
    </svg>
    """
}

test "a single batch is the whole line, in its color" {
  line = bead_through([(1000, 1000), (1300, 1400), (1300, 3400)])
  expect svg_in_color(line, in_ticks([(:sky, 2500)])) == svg(line.route).replace("black", "#74cdf5")
}

fn attribute(element: Str, name: Str) -> Str {
  (element.cut_text(" {name}=\"").1 else panic("no {name}")).cut('"').0
}

fn points_in(element: Str) -> List<Point> {
  attribute(element, "points").split(' ').list().map(text => {
    [x, y] = text.replace(".", "").split(',').list().filter_map(part => part.to_int())
      else panic("no point")
    Point { x, y }
  })
}

fn ticks_apart(a: Point, b: Point) -> F64 { F64(a.x - b.x).hypot(F64(a.y - b.y)) }

test "the paths of a painted cookie join up, hold every point, and are cut on the line" {
  set_time_limit(120s)
  kitchen = if each(true, false) { with_cherry_wings() } else { with_striped_slate() }
  (line, batches) = (kitchen.piping.bead else panic("no bead"), kitchen.painting.batches)
  (drawing, points) = (svg_in_color(line, batches), line.route.points)
  elements = drawing.lines().filter(element => element.starts_with("<polyline"))
  expect elements.size == batches.size

  // `walked` is how far along the route its point `last` is.
  var pen = points[0], last = 0, walked = 0.0
  for i, element in elements {
    drawn = points_in(element)
    expect attribute(element, "stroke") == "#{batches[i].flavor.hex.hex(6)}" and drawn[0] == pen
    for point in drawn[1..drawn.size - 1] {
      expect point == points[last + 1]
      (walked, last) = (walked + ticks_apart(points[last], point), last + 1)
    }

    pen = drawn[drawn.size - 1]
    (from, to) = (points[last], points[last + 1])
    aside = F64((to.x - from.x) * (pen.y - from.y) - (to.y - from.y) * (pen.x - from.x))
    expect aside.abs() / ticks_apart(from, to) < 0.75
    expect max(ticks_apart(from, pen), ticks_apart(pen, to)) <= ticks_apart(from, to)
    expect (walked + ticks_apart(from, pen) - F64(batches[..i + 1].sum(it => it.length))).abs()
      < 1.0
  }

  expect last == points.size - 2 and pen == points[points.size - 1]
}
