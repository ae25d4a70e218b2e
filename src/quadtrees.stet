// A quadtree over each band, which lets the coder dismiss a whole square of small coefficients with
// one decision, and tells it what's already known around a square.
//
// A tree is a stack of grids. The grid at depth 0 has a cell for each coefficient, each one above
// it has a cell for four cells below, and the root has just one. Every grid has a border of empty
// cells, so that looking at a neighbor needs no special case.
import parallel
import ./wavelet { Band }

// A cell's low bits hold the bit width of the largest magnitude under it. Only the sender has that,
// so it must never get into a context. Both sides have the flags.
const width_bits: u8 = 0x1f
const negative_flag: u8 = 0x40
const found_flag: u8 = 0x80

pub data Node { x: u16, y: u16 }

// Where a grid's cells are. `shift` scales a node of a finer grid down to this one.
data View { origin: Size, stride: Size, shift: u8 = 0 }

// Every node is the first cell of the first border here, which is always empty.
const nowhere = View { origin: 0, stride: 0, shift: 16 }

inline fn View.cell(self, node: Node) -> Int {
  @origin + (Int(node.y) >> @shift) * @stride + (Int(node.x) >> @shift)
}

// Detail tends to be in the same place in the next coarser band (`parent`), and in another band of
// the same level (`cousin`).
pub type Grid {
  pub readonly band: Band,
  pub readonly depth: Int,
  pub readonly width: Size,
  pub readonly height: Size,
  view: View,
  parent: View = nowhere,
  cousin: View = nowhere,
}

pub fn Grid.is_root(self) -> Bool { @width == 1 and @height == 1 }
fn Grid.start(self) -> Int { @view.origin - @view.stride - 1 }
fn Grid.end(self) -> Int { @start() + @view.stride * (@height + 2) }

// Lists each band's grids, from depth 0 to its root.
pub fn grids_of(bands: [Band]) -> List<Grid> {
  var grids = List<Grid>(), start = 0
  for band in bands {
    var width = band.width, height = band.height, depth = 0
    loop {
      grid = Grid {
        band,
        depth,
        width,
        height,
        view: View { origin: start + width + 3, stride: width + 2 },
        parent: parent_view(grids, band, depth),
        cousin: cousin_view(grids, band, depth),
      }

      grids.push(grid)
      start = grid.end()
      if grid.is_root() { break }
      (width, height, depth) = (width.ceil_div(2), height.ceil_div(2), depth + 1)
    }
  }

  grids
}

// A related grid may be a cell narrower or shorter, which its border makes up for.
fn view_of(grids: [Grid], wanted: Band, depth: Int) -> View? {
  grids.first_where(grid => {
    grid.depth == depth
      and grid.band.level == wanted.level
      and grid.band.orientation == wanted.orientation
      and grid.band.channel == wanted.channel
  })?.view
}

fn parent_view(grids: [Grid], band: Band, depth: Int) -> View {
  view =
    view_of(grids, Band { ..band, level: band.level + 1 }, max(depth - 1, 0)) else return nowhere
  View { ..view, shift: if depth == 0 { 1 } else { 0 } }
}

fn cousin_view(grids: [Grid], band: Band, depth: Int) -> View {
  cousin = if band.channel > 0 {
    Band { ..band, channel: 0 }
  } else {
    Band { ..band, orientation: :vertical }
  }

  view_of(grids, cousin, depth) else nowhere
}

pub type Forest { cells: List<u8> }

// The receiver's forest, which knows no magnitudes.
pub fn Forest.blank(grids: [Grid]) -> Forest {
  Forest { cells: List.filled(grids[grids.size - 1].end(), u8(0)) }
}

// The sender's forest. `measure_row` fills in the bit widths of one row of a band.
pub inline fn Forest.measured(grids: [Grid], measure_row: pure fn(Band, Int, edit [u8])) -> Forest {
  Forest { cells: blank } = Forest.blank(grids)
  var cells = blank
  leaves = range_of(grids.size).filter(number => grids[number].depth == 0)
  bounds = leaves.map(number => grids[number].start()) + [cells.size]
  parallel.parts(edit cells, bounds, (tree, edit part) => {
    leaf = grids[leaves[tree]]
    for y in 0..leaf.height {
      measure_row(leaf.band, y, edit part.chunk(y + 1, leaf.view.stride)[1..1 + leaf.width])
    }

    fill_upper_grids(grids[leaves[tree]..], edit part)
  })

  Forest { cells }
}

fn range_of(size: Size) -> List<Int> { List.filled_by(size, number => number) }

// `cells` starts at the first of `grids`, which is at depth 0.
fn fill_upper_grids(grids: [Grid], edit cells: [u8]) {
  base = grids[0].start()
  var depth = 0
  while not grids[depth].is_root() {
    (lower, upper) = (grids[depth], grids[depth + 1])
    for y in 0..upper.height {
      from = lower.view.origin - base + 2 * y * lower.view.stride
      to = upper.view.origin - base + y * upper.view.stride
      fill_row(cells[from..to], lower.view.stride, edit cells[to..to + upper.width])
    }

    depth += 1
  }
}

simd fn fill_row(below: [u8], stride: Size, edit row: [u8]) {
  (top, bottom) = (below[..2 * row.size], below[stride..stride + 2 * row.size])
  for x in 0..row.size {
    row[x] = max(max(top[2 * x], top[2 * x + 1]), max(bottom[2 * x], bottom[2 * x + 1]))
  }
}

// Returns the bit width of the largest magnitude under a node.
pub inline fn Forest.bit_width(self, grid: Grid, node: Node) -> Int {
  @cells[grid.view.cell(node)] & width_bits
}

// Records what both sides now know: that a node has a magnitude as large as the current bit plane.
pub inline fn Forest.mark_found(edit self, grid: Grid, node: Node, is_negative: Bool = false) {
  @cells[grid.view.cell(node)] |= if is_negative { found_flag | negative_flag } else { found_flag }
}

// Starts loading the cells that `surroundings` reads, which are far apart in a large picture.
pub inline fn Forest.prefetch(self, grid: Grid, node: Node) {
  (at, stride) = (grid.view.cell(node), grid.view.stride)
  for row in -1..=2 { @cells.prefetch(at + row * stride) }
  @cells.prefetch(grid.parent.cell(node))
  @cells.prefetch(grid.cousin.cell(node))
}

const busiest = 9
pub const surroundings_count = (busiest + 1) * 2 * 2

// Sums up what has been found around a node, as a number below `surroundings_count`.
pub inline fn Forest.surroundings(self, grid: Grid, node: Node) -> Int {
  (at, stride) = (grid.view.cell(node), grid.view.stride)
  above = @cells[at - stride - 1..at - stride + 2]
  level = @cells[at - 1..at + 2]
  below = @cells[at + stride - 1..at + stride + 2]
  beside = found(level[0]) + found(level[2])
  stacked = found(above[1]) + found(below[1])
  corners = found(above[0]) + found(above[2]) + found(below[0]) + found(below[2])

  // An edge is likeliest to go on in its own direction.
  activity = corners + match grid.band.orientation {
    :vertical => 3 * stacked + 2 * beside
    :horizontal => 3 * beside + 2 * stacked
    :smooth | :diagonal => 2 * (beside + stacked)
  }

  4 * min(activity, busiest)
    + 2 * found(@cells[grid.parent.cell(node)])
    + found(@cells[grid.cousin.cell(node)])
}

pub const nearby_signs_count = 3 * 3 * 3

// Sums up the signs that are known around a coefficient, as a number below `nearby_signs_count`.
pub inline fn Forest.nearby_signs(self, grid: Grid, node: Node) -> Int {
  (at, stride) = (grid.view.cell(node), grid.view.stride)
  beside = (sign(@cells[at - 1]) + sign(@cells[at + 1])).sign()
  stacked = (sign(@cells[at - stride]) + sign(@cells[at + stride])).sign()
  9 * (beside + 1) + 3 * (stacked + 1) + sign(@cells[grid.cousin.cell(node)]) + 1
}

inline fn found(cell: u8) -> Int { cell >> 7 }
inline fn sign(cell: u8) -> Int { found(cell) - 2 * Int(cell & negative_flag != 0) }
