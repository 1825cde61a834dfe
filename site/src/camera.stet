// The part of the world that the picture shows.
import shading { Camera2d, Vec2, mix, vec2 }
import ./plan/field { board_size }

// This much of the cloth shows round the whole board, in millimeters.
const surround = 10
const close_zoom = 2.2

// `aspect` is the picture's width over its height.
pub data Camera { center: Vec2 = board_size / 2, zoom: F32 = 1, aspect: F32 = 1 }

pub fn Camera.rectangle(self) -> Camera2d {
  needed = board_size + 2 * surround
  size = vec2(@aspect, 1) * (max(needed.y, needed.x / @aspect) / @zoom)
  Camera2d { top_left: @center - size / 2, size }
}

// The place that's shown at `uv`, which runs from (0, 0) to (1, 1) across the picture.
pub fn Camera.place_at(self, uv: Vec2) -> Vec2 { @rectangle().top_left + @rectangle().size * uv }

// Takes one step toward a close view of the subject, or toward the whole board if there's none.
pub fn Camera.glide(edit self, subject: Vec2?) {
  @center = @center.mix(subject else board_size / 2, 0.035)
  @zoom = mix(@zoom, if subject is none { 1 } else { close_zoom }, 0.035)
}
