// Which piece of the dough is filled. A piece is what the coin can reach from one place.
import shading { Vec2 }
import ../rules/shape { columns }
import ./field { Field, cell_at, cell_count, cells_where, center_of, nearest_cell, walk }
import ./reach { with_peaks }

// Two cells that keep hold of a tapped piece. `home` is by the tap. `held` is the same, unless the
// coin doesn't fit there with this nozzle, and is then in what's left of the piece.
pub data Anchor { home: Int, held: Int }

fn anchor_at(cell: Int) -> Anchor { Anchor { home: cell, held: cell } }

pub type Pieces { depths: Field, peaks: Field, width: F32 }

pub fn Pieces.new(depths: Field, width: F32) -> Pieces {
  Pieces { depths, peaks: with_peaks(depths), width }
}

fn Pieces.is_dough(self, cell: Int) -> Bool { @depths.values[cell] >= 0 }
fn Pieces.has_room(self, cell: Int) -> Bool { @peaks.values[cell] > @width }
fn Pieces.roomy_cells(self) -> List<Int> { cells_where(cell => @has_room(cell)) }

// This cell, and then wherever the coin's center can slide to from it, nearest first.
fn Pieces.centers_from(self, first: Int) -> List<Int> { walk(first, cell => @has_room(cell)) }

fn Pieces.deepest(self, cells: [Int]) -> Int? {
  cells.filter(cell => @is_dough(cell)).max_by(cell => @peaks.values[cell])
}

// Where the coin is put down: in the tapped piece if that has room, or else in the largest.
pub fn Pieces.coin_place(self, anchor: Anchor?, start: Vec2) -> Vec2 {
  if anchor is some(tapped) and @has_room(tapped.held) { return center_of(tapped.held) }
  @largest(start).map(center_of) else start
}

// A cell of the piece that covers most dough. A tie goes to the one that's nearest the start, and
// then to the first from the top.
fn Pieces.largest(self, start: Vec2) -> Int? {
  var pieces = List<List<Int>>(), is_found = List.filled(cell_count, false)
  for first in @roomy_cells() {
    if is_found[first] { continue }
    centers = @centers_from(first)
    for cell in centers { is_found[cell] = true }
    pieces.push(centers)
  }

  if pieces.size == 1 { return pieces[0][0] }
  ranks = pieces.map(centers => {
    gaps = centers.map(cell => (center_of(cell) - start).length_squared())
    (-@area(centers), gaps.min() else panic("an empty piece"), centers[0])
  })

  ranks.min().map(rank => rank.2)
}

// How many cells the coin covers as it slides over these centers.
fn Pieces.area(self, centers: [Int]) -> Int {
  var is_covered = List.filled(cell_count, false)
  for cell in centers {
    is_covered[cell] = true

    // Only the outermost centers take the coin to the piece's edge.
    radius = @peaks.values[cell]
    if radius > @width + 1.5 { continue }
    span = radius.floor().to_int_clamped()
    for down in -span..=span {
      for across in -span..=span {
        if F32(across * across + down * down) < radius * radius {
          is_covered[cell + down * columns + across] = true
        }
      }
    }
  }

  is_covered.count(it => it)
}

pub fn Pieces.nearest(self, place: Vec2) -> Anchor? {
  nearest_cell(@roomy_cells(), place).map(anchor_at)
}

// The piece that a tap stands for. The nearest may be across a gap, so on dough this looks through
// the tapped lobe, and then through all that it's joined to. If that has no room anywhere, its
// deepest cell will be the first to have some.
pub fn Pieces.tapped(self, tap: Vec2, stranded: [Bool]) -> Anchor? {
  first = cell_at(tap)
  if not @is_dough(first) { return @nearest(tap) }
  lobe = walk(first, cell => @is_dough(cell) and stranded[cell] == stranded[first])
  island = walk(first, cell => @is_dough(cell))
  anchor_at((lobe + island).first_where(cell => @has_room(cell)) else try @deepest(island))
}

// Follows a tapped piece through one change of dough or nozzle. It's none if it was cut away.
pub fn Pieces.follow(self, anchor: Anchor, earlier: Pieces) -> Anchor? {
  if @has_room(anchor.home) { return anchor_at(anchor.home) }
  held = try @best_of(earlier.centers_from(anchor.held))
  is_home_cut = @depths.values[anchor.home] < earlier.depths.values[anchor.home]
  if is_home_cut { anchor_at(held) } else { Anchor { ..anchor, held } }
}

// The first of these cells that has room. Failing that, the deepest, or a coin that covers it.
fn Pieces.best_of(self, cells: [Int]) -> Int? {
  if cells.first_where(cell => @has_room(cell)) is some(kept) { return kept }
  deepest = try @deepest(cells)
  coin = nearest_cell(@roomy_cells(), center_of(deepest)) else return deepest
  if (center_of(coin) - center_of(deepest)).length() < @width { coin } else { deepest }
}
