// The body of the dough, as a grid over the map that the GPU keeps and moves.
import bytes { Bytes }
import gpu
import graphics { Grid }
import shading { Vec2, direction, floor, smoothstep, vec2 }
import ./flow { Flow }
import ./paint { golden_angle }
import ./rocks
import ./strand { Tangle }

const cell_size: F32 = 0.625

// The dough is kept this deep along its core, and along its hem.
const core_depth: F32 = 0.25
const hem_depth: F32 = 0.08

pub const mending_reach: F32 = 2

// `depth` is 1 along the middle of the dough and 0 at its edge, and falls to -1 outside it.
// `origin` is where this dough fell from the van, so a pattern that's made from it moves with it.
pub data Cell { depth: F32, origin: Vec2 }
pub Cell is vector

// Each step works out the new cells from the old, so the two grids take turns.
pub type Sheet { cells: Grid<Cell>, spare: Grid<Cell>, top_left: Vec2 }

pub fn Sheet.new(top_left: Vec2, bottom_right: Vec2, depth_at: pure fn(Vec2) -> F32) -> Sheet {
  size = (bottom_right - top_left) / cell_size
  (columns, rows) = (size.x.to_int_clamped(1, 2048), size.y.to_int_clamped(1, 2048))
  var cells = Grid.filled(columns, rows, Cell { depth: -1, origin: top_left })
  cells.update((column, row, edit cell) => {
    origin = top_left + vec2(F32(column), F32(row)) * cell_size
    cell = Cell { depth: depth_at(origin), origin }
  })

  Sheet { cells, spare: cells, top_left }
}

// This is graphics.Extent, which the copy of a type in saved/ can't import.
type Extent = Int where 1 <= it <= 16384

pub type SavedSheet { cells: List<Cell>, columns: Extent, rows: Extent, top_left: Vec2 }
  where cells.size == columns * rows

pub SavedSheet is Bytes

pub fn Sheet.save(self) -> SavedSheet {
  cells = await @cells.cells.read()
  SavedSheet { cells, columns: @cells.width, rows: @cells.height, top_left: @top_left }
}

pub fn SavedSheet.restore(self) -> Sheet {
  var cells = Grid.filled(@columns, @rows, Cell { depth: -1, origin: @top_left })
  cells.cells = gpu.Buffer.of(@cells)
  Sheet { cells, spare: cells, top_left: @top_left }
}

// However thin the flow stretches the dough, it still covers its `core` and its `hem`.
pub fn Sheet.follow(edit self, motion: Flow, core: Tangle, hem: Tangle) {
  @spare.update((column, row, edit cell) => {
    in_grid = vec2(F32(column), F32(row))
    at = @top_left + in_grid * cell_size
    shift = motion.shift(at)
    cell = @cells.at(column, row)
    if shift != Vec2.zero() {
      cell = blend(@cells, in_grid - shift / cell_size, sharp_weights)
      if cell.depth < core_depth {
        to_hem = hem.nearest(at).at - at
        if to_hem.length() < mending_reach {
          // Where there's dough just across the hem, this is an ordinary edge, and it's left alone.
          least = hem_depth - to_hem.length_squared() / 12
          across = at + to_hem * 2
          was_at = (across - motion.shift(across) - @top_left) / cell_size
          surplus = max(blend(@cells, was_at, smooth_weights).depth - least, 0)
          cell.depth = max(cell.depth, least - surplus)
        }

        cell.depth = max(cell.depth, core_depth - (at - core.nearest(at).at).length_squared() / 6)
      }

      cell.depth = cell.depth.clamp(-1, 1.1)
    }
  })

  swap(edit @cells, edit @spare)
}

pub fn Sheet.at(self, place: Vec2) -> Cell {
  blend(@cells, (place - @top_left) / cell_size, smooth_weights)
}

// Outside the hem, the grid can blur away the very edge of the dough. This moves a place that's
// there a little way in, so that it stays on the rest. Dough is only found west of `door`.
pub fn Sheet.back_from_edge(self, place: Vec2, door: F32) -> Vec2 {
  var best = place, deepest = @at(place).depth
  for k in 1..=40 {
    if deepest > 0.05 { break }
    nearby = place + direction(F32(k) * golden_angle) * (0.1 + F32(k * k) * 0.012)
    depth = @at(nearby).depth
    if depth > deepest and nearby.x < door and not rocks.is_between(place, nearby) {
      (best, deepest) = (nearby, depth)
    }
  }

  best
}

// A blurred copy of the depths, which says how much dough there is around each place.
pub type Bulk { cells: Grid<Cell>, top_left: Vec2 }

const coarseness = 4

pub fn Sheet.bulk(self) -> Bulk {
  (columns, rows) = (@cells.width / coarseness + 1, @cells.height / coarseness + 1)
  var coarse = Grid.filled(columns, rows, Cell { depth: 0, origin: @top_left })
  coarse.update((column, row, edit cell) => {
    for down in -2..=2 {
      for across in -2..=2 {
        fine = @cells.at(column * coarseness + across, row * coarseness + down)
        cell.depth += smoothstep(-0.4, 0.9, fine.depth) / 25
      }
    }
  })

  Bulk { cells: blurred(blurred(coarse, 1, 0), 0, 1), top_left: @top_left }
}

fn blurred(cells: Grid<Cell>, across: i8, down: i8) -> Grid<Cell> {
  var smooth = cells
  smooth.update((column, row, edit cell) => {
    cell.depth = 0
    for k in -8..=8 {
      neighbor = cells.at(column + k * across, row + k * down)
      cell.depth += neighbor.depth * (1 - F32(k * k) / 81).powi(3) / 8.23
    }
  })

  smooth
}

// This goes from 0 where there's no dough nearby to 1 in the middle of a great deal.
pub fn Bulk.at(self, place: Vec2) -> F32 {
  blend(@cells, (place - @top_left) / (cell_size * coarseness), smooth_weights).depth
}

// Blends the sixteen cells around a place in the grid.
inline fn blend(cells: Grid<Cell>, at: Vec2, weights: pure fn(F32) -> [F32; 4]) -> Cell {
  (left, top) = (floor(at.x).to_int_clamped(-4, 4096) - 1, floor(at.y).to_int_clamped(-4, 4096) - 1)
  (across, down) = (weights(at.x - floor(at.x)), weights(at.y - floor(at.y)))

  // Adding up small differences keeps rounding errors from roughening the dough.
  base = cells.at(left + 1, top + 1)
  var difference = base * 0
  for row in 0..4 {
    for column in 0..4 {
      difference += (cells.at(left + column, top + row) - base) * (across[column] * down[row])
    }
  }

  base + difference
}

// Lagrange's cubic passes through the cells, so thousands of steps hardly blur them.
fn sharp_weights(t: F32) -> [F32; 4] {
  (a, b, c) = (t + 1, t - 1, t - 2)
  [t * b * c / -6, a * b * c / 2, a * t * c / -2, a * t * b / 6]
}

// A B-spline has no corners for the light to catch.
fn smooth_weights(t: F32) -> [F32; 4] {
  u = 1 - t
  [u * u * u / 6, (4 + t * t * (3 * t - 6)) / 6, (4 + u * u * (3 * u - 6)) / 6, t * t * t / 6]
}
