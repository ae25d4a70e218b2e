import ./picture { Color, Shape }
import ./samples { SmallSide }

fn made_up_width(band: Band, x: Int, y: Int) -> u8 { u8((7 * x + 13 * y + band.start) % 31) }

fn made_up_forest(grids: [Grid]) -> Forest {
  Forest.measured(grids, (band, y, edit row) => {
    for x in 0..row.size { row[x] = made_up_width(band, x, y) }
  })
}

fn each_node(grids: [Grid], visit: fn(Grid, Node)) {
  for grid in grids {
    for y in 0..grid.height {
      for x in 0..grid.width { visit(grid, Node { x: u16(x), y: u16(y) }) }
    }
  }
}

test "a node holds the largest width under it" (width: SmallSide, height: SmallSide, color: Color) {
  grids = grids_of(wavelet.bands_of(Shape { width, height, color }))
  forest = made_up_forest(grids)
  each_node(grids, (grid, node) => {
    var largest = 0
    for y in 0..grid.band.height {
      for x in 0..grid.band.width {
        if x >> grid.depth == node.x and y >> grid.depth == node.y {
          largest = max(largest, Int(made_up_width(grid.band, x, y)))
        }
      }
    }

    expect forest.bit_width(grid, node) == largest
  })
}

test "the sender's contexts are the receiver's" (
  width: SmallSide,
  height: SmallSide,
  color: Color,
) {
  grids = grids_of(wavelet.bands_of(Shape { width, height, color }))
  var sender = made_up_forest(grids), receiver = Forest.blank(grids)
  each_node(grids, (grid, node) => {
    expect sender.surroundings(grid, node) == receiver.surroundings(grid, node)
    expect sender.nearby_signs(grid, node) == receiver.nearby_signs(grid, node)
    expect 0 <= sender.surroundings(grid, node) < surroundings_count
    expect 0 <= sender.nearby_signs(grid, node) < nearby_signs_count
    sender.mark_found(grid, node, node.x % 3 == 0)
    receiver.mark_found(grid, node, node.x % 3 == 0)
  })
}

test "a coefficient's surroundings include its neighbors and its parent" {
  grids = grids_of(wavelet.bands_of(Shape { width: 16, height: 16, color: :gray }))
  [coarse, fine] = grids.filter(grid => grid.depth == 0 and grid.band.orientation == :vertical)
    else panic("there are two levels")
  var forest = Forest.blank(grids)
  node = Node { x: 5, y: 3 }
  expect forest.surroundings(fine, node) == 0
  forest.mark_found(coarse, Node { x: 2, y: 1 })
  expect forest.surroundings(fine, node) == 2
  forest.mark_found(fine, Node { x: 5, y: 2 }, is_negative: true)
  expect forest.surroundings(fine, node) == 4 * 3 + 2
  expect forest.nearby_signs(fine, node) == 9 + 0 + 1
}
