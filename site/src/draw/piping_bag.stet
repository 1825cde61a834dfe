// The piping bag: a steel tip, a clear cone that shows the waiting colors, and a tied top.
import graphics { Fragment }
import shading {
  Quad, Rgb, Rgba, Vec2, Vec3, abs, black, mix, rgb, sin, smoothstep, srgb, vec2, white,
}
import ../piping { Piping }
import ./bands { Band }
import ./icing
import ./light { coverage }

// Where each part ends, as a share of the way from the tip to the top.
const steel_end = 0.17
const collar_end = 0.205
const cone_end = 0.85
const ribbon_end = 0.89

// The cone shows this many millimeters of bead.
const capacity = 1100
const widest = 14
const ribbon = srgb(0xd8304c)

pub data Pose { tip: Vec2, top: Vec2, tip_radius: F32 }

// The bag swoops in while the line is being eased, and leaves once the bead is finished.
pub fn pose(work: Piping, piped: Int) -> Pose? {
  away = match work.stage {
    :easing => smoothstep(1.3, 0.3, work.seconds_in_stage())
    :piping => 0
    :finished => smoothstep(0.1, 1.5, work.seconds_in_stage())
    :tracing | :splicing | :no_room | :refused => 1
  }

  if away >= 1 { return none }
  tip = work.nozzle_at(piped) + vec2(200, -330) * (away * away)
  lag = work.hand_at(piped) - work.nozzle_at(piped)
  Pose {
    tip,
    top: tip + vec2(58, -70) + lag / (1 + lag.length() / 40),
    tip_radius: work.plan.width * 0.45,
  }
}

// The tip is on the cookie and the top is high above it, so their shadows spread apart.
pub fn Pose.shadow(self) -> Pose { Pose { ..self, top: @top + light.shadow_slant * 70 } }

pub fn Pose.quad(self) -> Quad { Quad.stroke(@tip, @top, widest + 8) }

// How far a pixel is toward the top, as a share, and how far to the side, in millimeters.
fn Pose.locate(self, pixel: Fragment) -> (F32, F32) {
  (axis, offset) = (@top - @tip, pixel.position_2d() - @tip)
  (offset.dot(axis) / axis.length_squared(), axis.cross(offset) / axis.length())
}

fn Pose.radius_at(self, along: F32) -> F32 {
  cone = mix(@tip_radius, widest, along / 0.68)
  shoulder = max(1 - (max(along - 0.62, 0) / (cone_end - 0.62)).powi(2), 0).sqrt()
  frill = if along > 0.8 { 2.6 + max(along - ribbon_end, 0) * 55 } else { 0 }
  max(cone * shoulder, frill)
}

pub fn Pose.shadow_at(self, pixel: Fragment, opacity: F32) -> Rgba {
  (along, across) = @locate(pixel)
  blur = 0.6 + abs(along) * 7
  ends = smoothstep(-0.01, 0.02, along) * smoothstep(1.05, 0.75, along)
  black.with_alpha(0.5 * opacity * ends * smoothstep(-blur, blur, @radius_at(along) - abs(across)))
}

pub fn Pose.color_at(
  self,
  pixel: Fragment,
  contents: [Band],
  opacity: F32,
  pixel_size: F32,
) -> Rgba? {
  (along, across) = @locate(pixel)
  (axis, length) = ((@top - @tip).normalize_or_zero(), (@top - @tip).length())
  radius = max(@radius_at(along), 0.1)
  slope = (@radius_at(along + 0.01) - radius) / (0.01 * length)
  round = light.dome(axis.perpendicular() * (across / radius))
  normal = (round - Vec3.of(axis * slope, 0)).normalize_or_zero()

  // The bag leans toward the viewer, so each circle round it is seen as an arc.
  level = along + round.z * radius * 0.35 * smoothstep(cone_end, 0.6, along) / length
  inside = min(radius - abs(across), min(level, 1 - level + sin(across * 1.6) * 0.008) * length)
  if inside < -pixel_size { return none }
  color = material(level, across / radius, normal, contents)
  color.rgb().with_alpha(color.a * opacity * coverage(inside, pixel_size))
}

fn material(level: F32, across: F32, normal: Vec3, contents: [Band]) -> Rgba {
  if level < steel_end { return steel(across, normal).opaque() }
  if level < collar_end { return icing.glossy(white * 0.9, normal).opaque() }
  if cone_end < level < ribbon_end { return icing.glossy(ribbon, normal).opaque() }

  // The cone holds more where it's wider, so each color speeds up as it nears the tip.
  share = (level - collar_end) / (cone_end - collar_end)
  distance = capacity * share * (0.3 + 0.7 * share)
  band = bands.find(contents, distance)
  creases = sin(across * 11 + level * 5).powi(6) * smoothstep(0.5, cone_end, level)
  film = 0.04 + (1 - normal.z).powi(2) * 0.55 + creases * 0.25
  if level < cone_end and distance < band.end {
    return icing.glossy(band.color, normal).mix(white, film).opaque()
  }

  white.with_alpha(min(0.18 + film + light.mirroring(normal).powi(40) * 0.5, 1))
}

fn steel(across: F32, normal: Vec3) -> Rgb {
  reflections = 0.3 + 0.22 * sin(across * 6 + 4) + light.diffuse(normal) * 0.25
  rgb(0.8, 0.85, 0.92) * reflections + white * light.mirroring(normal).powi(30)
}
