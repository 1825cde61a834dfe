// The paint on the slate. Its coats are laid one over another in a picture, which then colors the
// cookie.
import gpu
import graphics { Frame, Texture }
import shading { Camera2d, Rgba, Vec2, srgb, transparent }
import ../paint { Coat }
import ../plan/dough { margin }
import ../plan/field { board_size, center_of }
import ../rules/shape { columns, rows }
import ./chalk { Dash }

const pixels_per_mm = 2

pub fn dashes_of(coats: [Coat]) -> gpu.Buffer<Dash> {
  gpu.Buffer.of(coats.flat_map(coat => dashes(coat)))
}

pub fn picture(edit frame: Frame, paint: gpu.Buffer<Dash>, is_shown: Bool) -> Texture {
  (width, height, border) = (columns * pixels_per_mm, rows * pixels_per_mm, margin * pixels_per_mm)
  frame.render_to_texture(width, height, transparent, (edit pass) => if is_shown {
    pass.camera = Camera2d { top_left: Vec2.zero(), size: board_size }

    // Paint stops short of the border, as dough does.
    pass.set_scissor(border, border, width - 2 * border, height - 2 * border)
    chalk.draw(edit pass, paint, 1.0 / F32(pixels_per_mm))
  })
}

// The coat's rope, and a dash along each run of cells that it encloses.
fn dashes(coat: Coat) -> List<Dash> {
  color = srgb(coat.flavor.hex)
  var found = coat.stroke.links()
    .map(link => Dash { from: link.from, to: link.to, radius: link.from_radius, color })

  var last_cell = 0
  coat.stroke.visit_enclosed(cell => {
    place = center_of(cell)
    if cell == last_cell + 1 {
      found[found.size - 1].to = place
    } else {
      found.push(Dash { from: place, to: place, radius: 1, color })
    }

    last_cell = cell
  })

  found
}

// The color is premultiplied by how much of the place is painted.
pub fn color_at(picture: Texture, place: Vec2) -> Rgba { picture.sample(place / board_size) }
