// The cookie. Its flat top is the shape, and its baked side rolls off beyond that. Stranded lobes
// are hatched with powdered sugar, or with cocoa over paint.
import gpu
import graphics { Grid }
import shading { Rgb, Rgba, Vec2, abs, fract, noise, saturate, smoothstep, srgb, vec2 }
import ../plan/field { board_size }
import ../plan/plan { Plan }
import ../rules/shape { columns, rows }
import ./light { coverage, shadow_slant }

const side_width = 1.6
const crumb = srgb(0xd59c58)
const crust = srgb(0xa25e27)
pub const cocoa = srgb(0x4a210c)
const sugar = srgb(0xfff8ee)

pub data Sample { depth: F32, stranded: F32 }
pub Sample is vector

pub fn samples_of(plan: Plan) -> Grid<Sample> {
  samples = List.filled_by(columns * rows, cell => {
    Sample {
      depth: plan.depths.values[cell],
      stranded: if plan.reach.stranded[cell] { 1 } else { 0 },
    }
  })

  var grid = Grid.filled(columns, rows, samples[0])
  grid.cells = gpu.Buffer.of(samples)
  grid
}

// The grid repeats its outermost cells beyond its border, where the dough is that much farther off.
fn sample_at(samples: Grid<Sample>, place: Vec2) -> Sample {
  nearest = samples.sample(place / board_size, (a, b, t) => a + (b - a) * t)
  beyond = ((place - board_size / 2).abs() - (board_size / 2 - 0.5)).max(Vec2.zero())
  Sample { ..nearest, depth: nearest.depth - beyond.length() }
}

// The color at a place, once the cookie is laid over the `slate`. The `paint` is premultiplied, and
// is fainter beside the cookie, so that the cookie's outline still shows.
pub fn laid_over(
  slate: Rgb,
  samples: Grid<Sample>,
  paint: Rgba,
  place: Vec2,
  pixel_size: F32,
) -> Rgb {
  ground = slate * (1 - paint.a / 2) + paint.rgb() / 2
  here = sample_at(samples, place)
  if here.depth < -12 { return ground }
  shadow = smoothstep(-7, 1, sample_at(samples, place - shadow_slant * 4).depth)
  downhill = vec2(
    sample_at(samples, place - vec2(1.5, 0)).depth - sample_at(samples, place + vec2(1.5, 0)).depth,
    sample_at(samples, place - vec2(0, 1.5)).depth - sample_at(samples, place + vec2(0, 1.5)).depth,
  ) / 3

  normal = light.dome(downhill * saturate(-here.depth / side_width) * 0.9)
  lit = surface(here, paint, place) * (0.3 + light.diffuse(normal))
  (ground * (1 - 0.8 * shadow)).mix(lit, coverage(here.depth + side_width, pixel_size))
}

fn surface(here: Sample, paint: Rgba, place: Vec2) -> Rgb {
  browning = smoothstep(5, -side_width, here.depth) * 0.75 + noise(place * 0.11) * 0.25
  relief = bumps(place + shadow_slant * 0.3) - bumps(place)
  hatching = smoothstep(0.2, 0.1, abs(fract((place.x + place.y) / 4.5) - 0.5))
  dusting =
    here.stranded * smoothstep(0, 1, here.depth) * hatching * (0.35 + 0.5 * bumps(place * 3))
  base = crumb.mix(crust, browning) * (1 - paint.a) + paint.rgb()

  // Dark lines have to be denser than white ones to stand out as well.
  (base * (1 + relief * 0.55)).mix(sugar.mix(cocoa, paint.a), saturate(dusting * (1 + paint.a / 2)))
}

fn bumps(place: Vec2) -> F32 {
  noise(place.rotate(vec2(0.6, 0.35))) * 0.6 + noise(place.rotate(vec2(1.1, -1.7))) * 0.4
}
