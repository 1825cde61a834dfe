// Which piece of the dough is filled. Two passes side by side are as wide as a coin whose radius is
// the bead's width. A piece is what that coin can reach from one place, and is given here as the
// cells that its center can slide to.
import shading { Vec2 }
import ../rules/shape { columns }
import ./field { Field, cell_at, cell_count, cells_where, center_of, flood, nearest_cell }
import ./rim

// Two cells that keep hold of a tapped piece. They're the same, unless the coin doesn't fit by the
// tap with this nozzle.
pub data Anchor {
  // A finer nozzle takes the bead back here.
  by_tap: Int,
  // The piece that this is in is the one to fill.
  in_piece: Int,
}

fn anchor_at(cell: Int) -> Anchor { Anchor { by_tap: cell, in_piece: cell } }

// Some dough, as it is for a bead of this `width`.
pub type Pieces { pub readonly depths: Field, pub readonly width: F32, peaks: Field }

pub fn Pieces.new(take depths: Field, width: F32) -> Pieces {
  peaks = with_peaks(depths)
  Pieces { depths, width, peaks }
}

// The middle of a neck is a sharp ridge, which mostly runs between two cells. This extends the
// slope on each side to where they meet, and gives that depth to the nearer cell.
fn with_peaks(depths: Field) -> Field {
  var peaks = depths
  for cell in cells_where(cell => rim.is_solid(depths.values[cell])) {
    for offset in [1, columns] {
      (near, far) = (depths.values[cell], depths.values[cell + offset])
      (rise, fall) = (near - depths.values[cell - offset], far - depths.values[cell + 2 * offset])
      if rise <= 0 or fall <= 0 or not (-fall < far - near < rise) { continue }
      share = (far - near + fall) / (rise + fall)
      nearer = if share < 0.5 { cell } else { cell + offset }
      peaks.values[nearer] = max(peaks.values[nearer], near + rise * share)
    }
  }

  peaks
}

fn Pieces.has_dough(self, cell: Int) -> Bool { rim.has_dough(@depths.values[cell]) }
fn Pieces.has_room(self, cell: Int) -> Bool { @peaks.values[cell] > @width }
fn Pieces.roomy_cells(self) -> List<Int> { cells_where(cell => @has_room(cell)) }

// This cell, and then wherever the coin's center can slide to from it, nearest first.
fn Pieces.centers_from(self, first: Int) -> List<Int> {
  flood([first], cell => @has_room(cell)).cells
}

fn Pieces.deepest(self, cells: [Int]) -> Int? {
  cells.filter(cell => @has_dough(cell)).max_by(cell => @peaks.values[cell])
}

// ## The filled piece

// The tapped piece if that has room, or else the largest. It's empty if the coin fits nowhere.
pub fn Pieces.filled(self, anchor: Anchor?, start: Vec2) -> List<Int> {
  if anchor is some(tapped) and @has_room(tapped.in_piece) { return @centers_from(tapped.in_piece) }
  @largest(start) else []
}

// The peaks, with every other piece made too shallow for the coin.
pub fn Pieces.peaks_with_only(self, centers: [Int]) -> Field {
  var values = @peaks.values.map(peak => if peak > @width { 0 } else { peak })
  for cell in centers { values[cell] = @peaks.values[cell] }
  Field { values }
}

// The piece that covers most dough. A tie goes to the one that's nearest the start, and then to the
// first from the top.
fn Pieces.largest(self, start: Vec2) -> List<Int>? {
  var pieces = List<List<Int>>(), is_found = List.filled(cell_count, false)
  for first in @roomy_cells() {
    if is_found[first] { continue }
    centers = @centers_from(first)
    for cell in centers { is_found[cell] = true }
    pieces.push(centers)
  }

  if pieces.size == 1 { return pieces.pop() }
  ranks = List.filled_by(pieces.size, i => {
    centers = pieces[i]
    gaps = centers.map(cell => (center_of(cell) - start).length_squared())
    (-@area(centers), gaps.min() else panic("an empty piece"), i)
  })

  ranks.min().map(rank => pieces[rank.2])
}

// How many cells the coin covers as it slides over these centers.
fn Pieces.area(self, centers: [Int]) -> Int {
  var is_covered = List.filled(cell_count, false)
  for cell in centers {
    is_covered[cell] = true

    // Only the outermost centers take the coin to the piece's edge.
    radius = @peaks.values[cell]
    if radius > @width + 1.5 { continue }
    span = radius.floor().to_int_clamped()
    for down in -span..=span {
      for across in -span..=span {
        if F32(across * across + down * down) < radius * radius {
          is_covered[cell + down * columns + across] = true
        }
      }
    }
  }

  is_covered.count(it => it)
}

// ## The piece that a tap chooses

pub fn Pieces.nearest(self, place: Vec2) -> Anchor? {
  nearest_cell(@roomy_cells(), place).map(anchor_at)
}

// The piece that a tap stands for. The nearest may be across a gap, so on dough this looks through
// the tapped lobe, and then through all that it's joined to. If that has no room anywhere, its
// deepest cell will be the first to have some.
pub fn Pieces.tapped(self, tap: Vec2, stranded: [Bool]) -> Anchor? {
  first = cell_at(tap)
  if not @has_dough(first) { return @nearest(tap) }
  lobe = flood([first], cell => @has_dough(cell) and stranded[cell] == stranded[first]).cells
  island = flood([first], cell => @has_dough(cell)).cells
  anchor_at((lobe + island).first_where(cell => @has_room(cell)) else try @deepest(island))
}

// ## Following a tapped piece

// Follows it through one change of dough or nozzle. It's none if all of its middle was cut away.
pub fn Pieces.follow(self, anchor: Anchor, earlier: Pieces) -> Anchor? {
  if @has_room(anchor.by_tap) { return anchor_at(anchor.by_tap) }
  old_centers = earlier.centers_from(anchor.in_piece)
  in_piece = @nearest_part_with_room(old_centers) else try @thickest_part_left(old_centers)

  // No finer nozzle makes up for a cut, so the bead won't be going back to the tap.
  is_cut_by_tap = @depths.values[anchor.by_tap] < earlier.depths.values[anchor.by_tap]
  if is_cut_by_tap { anchor_at(in_piece) } else { Anchor { ..anchor, in_piece } }
}

// If the piece splits, the bead keeps to the part that's nearest by way of the piece. Its old
// centers come in that order.
fn Pieces.nearest_part_with_room(self, old_centers: [Int]) -> Int? {
  old_centers.first_where(cell => @has_room(cell))
}

// If it loses its room, the bead comes back once the coin can cover the thickest part that's left.
// This is the center of such a coin, or until there is one, that part itself.
fn Pieces.thickest_part_left(self, old_centers: [Int]) -> Int? {
  deepest = try @deepest(old_centers)
  coin = nearest_cell(@roomy_cells(), center_of(deepest)) else return deepest
  if (center_of(coin) - center_of(deepest)).length() < @width { coin } else { deepest }
}
