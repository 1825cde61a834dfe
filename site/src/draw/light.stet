// One lamp and one window light everything, which makes the parts look like one place.
import shading { Vec2, Vec3, saturate, smoothstep, vec2, vec3 }

pub const to_lamp: Vec3 = vec3(-0.45, -0.58, 0.68)

// Where a shadow falls, for each millimeter of height.
pub const shadow_slant: Vec2 = vec2(0.45, 0.6)

pub fn diffuse(normal: Vec3) -> F32 { saturate(normal.dot(to_lamp)) }

// How nearly a surface mirrors the lamp to a viewer overhead, from 0 to 1.
pub fn mirroring(normal: Vec3) -> F32 {
  saturate(normal.dot((to_lamp + vec3(0, 0, 1)).normalize_or_zero()))
}

// The window is at right angles to the lamp, so a bead catches one of them whichever way it runs.
pub fn window_gleam(normal: Vec3) -> F32 {
  smoothstep(0.968, 0.994, normal.dot(vec3(0.42, -0.3, 0.856)))
}

// The normal of a ball or a tube, at an offset from its middle that's measured in radii.
pub fn dome(offset: Vec2) -> Vec3 {
  Vec3.of(offset, max(1 - offset.length_squared(), 0).sqrt()).normalize_or_zero()
}

// How much of a pixel is covered, if its center is this far inside an edge.
pub fn coverage(inside: F32, pixel_size: F32) -> F32 { smoothstep(-0.7, 0.7, inside / pixel_size) }
