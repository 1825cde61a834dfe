// Lines and dots: the plan as it takes shape, the signs, and the preview of a stroke that's being
// drawn. The coats of paint are drawn with these dashes too, by paint_view.stet.
import gpu
import graphics { RenderPass }
import shading { Quad, Rgb, Vec2, smoothstep, srgb, vec2, white }
import ../plan/curve { around, distance_to_segment }
import ../plan/dough { Stroke }
import ../plan/plan { Plan }
import ../rules/bag { Flavor }
import ./cookie { cocoa }
import ./light { coverage }

const lobe_colors = [
  srgb(0xffffff), srgb(0xc9123a), srgb(0x1546c8), srgb(0x00755b), srgb(0x7d26c9), srgb(0xfff04d),
  srgb(0x8ff0ff), srgb(0xe016a0), srgb(0x152a66), srgb(0xb6ff8a), srgb(0xffd0ec),
]

const raw_dough = srgb(0xffe2ad)
const warning = srgb(0xd01f36)

// A dash swells to its radius at the time `appears`, which runs from 0 to 1.
pub data Dash { from: Vec2, to: Vec2, radius: F32, color: Rgb, appears: F32 = 0 }

fn dot(place: Vec2, radius: F32, color: Rgb) -> Dash {
  Dash { from: place, to: place, radius, color }
}

// By this time, every dash has reached its full size.
pub const complete = 1.1

pub fn draw(
  edit pass: RenderPass,
  dashes: gpu.Buffer<Dash>,
  pixel_size: F32,
  time: F32 = complete,
  opacity: F32 = 1,
) {
  pass.draw_quads(
    dashes,
    :alpha,
    dash => Quad.stroke(dash.from, dash.to, dash.radius + pixel_size),
    (pixel, dash) => {
      reach =
        (dash.radius + pixel_size) * smoothstep(0, complete - 1, time - dash.appears) - pixel_size
      inside = reach - distance_to_segment(pixel.position_2d(), dash.from, dash.to)
      dash.color.with_alpha(opacity * coverage(inside, pixel_size))
    },
  )
}

// The rings appear from the outside in, and those of one lobe share a color.
pub fn rings(layout: Plan) -> List<Dash> {
  var dashes = List<Dash>()
  for i, lobe in layout.lobes() {
    begins = 0.7 * F32(i) / F32(layout.rings.size)
    dashes.append(traced(layout.rings[i], lobe_colors[lobe % lobe_colors.size], begins, 0.3))
  }

  dashes
}

pub fn line(layout: Plan) -> List<Dash> { traced(layout.line, cocoa, 0.2, 0.8) }

fn traced(places: [Vec2], color: Rgb, begins: F32, lasts: F32) -> List<Dash> {
  List.filled_by(places.size, i => {
    appears = begins + lasts * F32(i) / F32(places.size)
    Dash { from: places[i], to: around(places, i + 1), radius: 0.55, color, appears }
  })
}

pub fn gates(layout: Plan) -> List<Dash> {
  List.filled_by(layout.joints.size, i => {
    appears = 0.4 * F32(i) / F32(layout.joints.size)
    Dash { ..dot(layout.joints[i].place, layout.width * 0.4, white), appears }
  })
}

// A target where the bead begins, and a no-entry sign in each lobe that it can't get to.
pub fn signs(layout: Plan) -> List<Dash> {
  (start, radius) = (layout.first_place(), layout.width * 0.7)
  var dashes = List<Dash>()
  if not layout.line.is_empty() {
    dashes.extend([
      dot(start, radius, white),
      dot(start, radius * 0.75, cocoa),
      dot(start, radius * 0.35, white),
    ])
  }

  for place in layout.reach.marks {
    bar = Dash { from: place - vec2(1.7, 0), to: place + vec2(1.7, 0), radius: 0.6, color: white }
    dashes.extend([dot(place, 4, white), dot(place, 3.4, warning), bar])
  }

  dashes
}

// The stroke that's being drawn. An outline shows where it will be closed.
pub fn preview(stroke: Stroke, paint: Flavor?) -> List<Dash> {
  color = paint.map(flavor => srgb(flavor.hex))
    else (if stroke.effect == :add { raw_dough } else { warning })
  count = if stroke.is_filled { stroke.places.size } else { stroke.places.size - 1 }
  List.filled_by(count, i => Dash {
    from: stroke.places[i],
    to: around(stroke.places, i + 1),
    radius: 1.6,
    color,
  })
}
