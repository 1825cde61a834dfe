// A floury slate on a gingham cloth. The slate is the board, where dough can go.
import shading { Rgb, Vec2, abs, fract, noise, sin, smoothstep, srgb, vec2 }
import ../plan/field { board_size }
import ./light { coverage, shadow_slant }

const linen = srgb(0xf6ece0)
const dye = srgb(0xdf9c98)
const stone = srgb(0x27333f)
const flour = srgb(0xd5dade)
const corner_radius = 9

pub fn color_at(place: Vec2, pixel_size: F32) -> Rgb {
  inside = depth_in_slate(place)
  if inside > pixel_size { return slate(place, inside) }
  shadow = smoothstep(-5, 3, depth_in_slate(place - shadow_slant * 4))
  (cloth(place) * (1 - 0.72 * shadow)).mix(slate(place, inside), coverage(inside, pixel_size))
}

fn depth_in_slate(place: Vec2) -> F32 {
  beyond = (place - board_size / 2).abs() - (board_size / 2 - corner_radius)
  corner_radius - beyond.max(Vec2.zero()).length()
}

fn cloth(place: Vec2) -> Rgb {
  turned = place.rotate(vec2(0.97, 0.24))
  weave = sin(turned.x * 5) * sin(turned.y * 5) * 0.035
  linen.mix(dye, (band(turned.x) + band(turned.y)) / 2) * (0.96 + weave)
}

fn band(across: F32) -> F32 { smoothstep(0.235, 0.265, abs(fract(across / 17) - 0.5)) }

fn slate(place: Vec2, inside: F32) -> Rgb {
  grain = noise(place * vec2(0.03, 0.3)) * 0.2 + noise(place * 1.4) * 0.12
  lamplight = 1.25 - (place - board_size * 0.4).length_squared() / 60_000
  drift = smoothstep(0.45, 1.2, noise(place * 0.021) * 0.75 + noise(place * 0.09) * 0.25)
  specks = smoothstep(0.98 - drift * 0.5, 1.25, noise(place.rotate(vec2(1.9, 1.1))))
  bevel = smoothstep(1.6, 0.6, inside) * (inside - depth_in_slate(place - shadow_slant))
  (stone * (0.84 + grain) * lamplight).mix(flour, drift * 0.05 + specks * 0.5) * (1 + bevel)
}
