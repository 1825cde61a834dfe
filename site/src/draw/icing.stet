// The glossy bead. Each section of it draws the wedge between its two knots, so the sections meet
// without a seam, and no pixel is shaded twice.
import graphics { Fragment }
import shading {
  Quad, Rgb, Rgba, Vec2, Vec3, exp, mix, rgb, saturate, sin, smoothstep, vec2, white,
}
import ../plan/bead { Bead, Knot }
import ./bands { Band }
import ./light { coverage, shadow_slant }

const shade = rgb(0.09, 0.025, 0.005)

pub data Section { from: Knot, to: Knot }

// How the bead looks on this frame. `piped` and `glint` are distances along the bead. A star tip
// leaves ridges. `girth` is the share of the bead's thickness that's drawn.
pub data Appearance {
  piped: F32,
  glint: F32,
  is_ridged: Bool,
  girth: F32,
  top_left: Vec2,
  pixel_size: F32,
}

// A pixel's own position is rounded differently in each quad, which would leave pinholes between
// them.
fn Appearance.place_of(self, pixel: Fragment) -> Vec2 {
  @top_left + vec2(pixel.x, pixel.y) * @pixel_size
}

// Where a pixel is in relation to the bead. `offset` is from its center line.
data Spot { offset: Vec2, heading: Vec2, radius: F32, distance: F32 }

pub fn sections_of(whole: Bead) -> List<Section> {
  // There's one section for each step of the line, from its knot to the next.
  claim result.size == whole.knots.size - 1
  claim every i in 0..result.size {
    identical(result[i].from, whole.knots[i]) and identical(result[i].to, whole.knots[i + 1])
  }

  List.filled_by(whole.knots.size - 1, i => Section {
    from: whole.knots[i],
    to: whole.knots[i + 1],
  })
}

// This has room for the shadow too. A section that hasn't been piped has no area.
pub fn Section.quad(self, appearance: Appearance) -> Quad {
  Quad.stroke(
    @from.place,
    @to.place,
    if @from.distance < appearance.piped { @from.radius * 2 } else { 0 },
  )
}

// The first section and the one at the nozzle also draw what's beyond them, which rounds the ends.
fn Section.spot_at(self, place: Vec2, piped: F32, girth: F32) -> Spot? {
  past_start = (place - @from.place).dot(@from.heading)
  past_end = (place - @to.place).dot(@to.heading)
  if (past_start < 0 and @from.distance > 0) or (past_end >= 0 and @to.distance < piped) {
    return none
  }

  length = @to.distance - @from.distance
  share =
    min(saturate(past_start / max(past_start - past_end, 1e-5)), (piped - @from.distance) / length)
  bow = (@from.heading - @to.heading) * (length * share * (1 - share) / 2)
  Spot {
    offset: place - @from.place.mix(@to.place, share) - bow,
    heading: @from.heading.mix(@to.heading, share),
    radius: mix(@from.radius, @to.radius, share) * girth,
    distance: @from.distance + length * share,
  }
}

pub fn Section.shadow_at(self, pixel: Fragment, appearance: Appearance) -> Rgba? {
  spot = try @spot_at(
    appearance.place_of(pixel) - shadow_slant * appearance.girth,
    appearance.piped,
    appearance.girth,
  )
  shade.with_alpha(0.8 * smoothstep(1.4, 0.8, spot.offset.length() / spot.radius))
}

pub fn Section.color_at(self, pixel: Fragment, colors: [Band], appearance: Appearance) -> Rgba? {
  spot = try @spot_at(appearance.place_of(pixel), appearance.piped, appearance.girth)
  inside = spot.radius - spot.offset.length()
  if inside < -appearance.pixel_size { return none }

  normal = if appearance.is_ridged {
    spot.ridged_normal()
  } else {
    light.dome(spot.offset / spot.radius)
  }

  glint = exp(-((spot.distance - appearance.glint) / 45).powi(2)) * normal.z.powi(3)
  color = glossy(bands.find(colors, spot.distance).color, normal) + white * (glint * 0.7)
  color.with_alpha(coverage(inside, appearance.pixel_size))
}

// The ridges twist round the bead, like the strands of a rope.
fn Spot.ridged_normal(self) -> Vec3 {
  across = @heading.cross(@offset) / @radius
  tilt = (@heading.perpendicular() + @heading * 0.8) * sin(across * 3.2 + @distance * 1.15)
  (light.dome(@offset / @radius) + Vec3.of(tilt * 0.36, 0)).normalize_or_zero()
}

// Light wanders about inside icing, so its shaded side is richer in color, and not just darker.
pub fn glossy(color: Rgb, normal: Vec3) -> Rgb {
  shaded = color * color.mix(rgb(1, 0.85, 0.75), 0.55) * 0.5
  body = shaded.mix(color, light.diffuse(normal)) * (0.62 + 0.45 * normal.z)
  mirroring = light.mirroring(normal)
  highlight = smoothstep(0.955, 0.992, mirroring) * 0.75
    + mirroring.powi(24) * 0.1
    + light.window_gleam(normal) * 0.3
  bounce =
    smoothstep(0.6, 0.85, normal.xy().dot(shadow_slant) * 1.33) * smoothstep(0.15, 0.45, normal.z)
  body + color.mix(white, 0.3) * (bounce * 0.16) + white * highlight
}

pub fn Section.guide_quad(self) -> Quad { Quad.stroke(@from.place, @to.place, 1) }

// The route ahead is scored lightly into the cookie.
pub fn Section.guide_at(self, pixel: Fragment, appearance: Appearance) -> Rgba? {
  spot = try @spot_at(appearance.place_of(pixel), @to.distance + 1, 1)
  shade.with_alpha(0.42 * coverage(0.2 - spot.offset.length(), appearance.pixel_size))
}
