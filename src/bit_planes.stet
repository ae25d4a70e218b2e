// Goes through a picture's coefficients a bit plane at a time, so that the bits that improve the
// picture most come first. The sender and the receiver both run this one walk, and so stay in step.
//
// In each plane it asks which of the squares that are still waiting hold a coefficient that large,
// smallest squares first, and splits those that do. Then it adds a bit to each earlier coefficient.
import ./quadtrees { Forest, Grid, Node }
import ./range_coder { Model, OutOfBytes }
import ./wavelet { Band }

// A magnitude counts eighths of a gray level, which is fine enough to round to the original.
pub const units_per_level = 8.0

const plane_count_bits = 5
pub type Plane = u8 where it < 31

// `scale` has the sign, and turns the magnitude into the value that goes at `place` in the pyramid.
pub data Coefficient { place: u32, magnitude: u32, scale: F32 }

// How far the walk has got: the first `found` coefficients are known, and the first `refined` of
// them have had their bit of this plane.
pub data Progress { found: u32 = 0, refined: u32 = 0, plane: Plane = 0 }

// Returns the best guess at a magnitude whose bits below `plane` are unknown. Small magnitudes are
// commoner than large ones, so the first guess is below the middle of its range.
pub fn estimate(magnitude: u32, plane: Int) -> F64 {
  known = magnitude >> plane
  if known == 0 { return 0.0 }
  (F64(known) + if known == 1 { 0.4 } else { 0.5 }) * F64(1 << plane)
}

// Writes what's known at this point of the walk into a pyramid's values.
pub fn Progress.apply(self, coefficients: [Coefficient], edit values: [F32]) {
  for number, coefficient in coefficients[..@found] {
    is_new = coefficient.magnitude >> @plane == 1
    plane = Int(@plane) + Int(number >= @refined and not is_new)
    values[coefficient.place] = F32(estimate(coefficient.magnitude, plane)) * coefficient.scale
  }
}

// The sender or the receiver.
pub trait Party {
  // The sender writes `bit` and returns it. The receiver ignores it, and returns what it reads.
  code(edit self, edit model: Model, bit: Bool) -> Bool fails OutOfBytes

  // Returns a coefficient's magnitude and whether it's negative, or zero for the receiver.
  look_up(self, band: Band, place: Int) -> (u32, Bool)

  // Says that `look_up` may soon be asked for this place.
  prefetch(self, place: Int)

  // Called when a coefficient has been found or refined.
  note(edit self, progress: Progress, magnitude: u32)
}

// A square that's tried again from an earlier plane has the situation 0. A new quarter has 1 if one
// of its siblings was found, and otherwise the number of quarters that are left, from 2 to 4.
const situation_count = 5
const depth_classes = 3
const square_contexts = 2 * depth_classes * situation_count * quadtrees.surroundings_count
const sign_contexts = 3 * 4 * quadtrees.nearby_signs_count

pub type Walk {
  forest: Forest,
  waiting: List<List<Node>>,  // For each grid, the squares in which nothing has been found yet.
  pub readonly coefficients: List<Coefficient> = [],
  pub readonly progress: Progress = Progress {},
  square_models: [Model; square_contexts] = [Model.new(); square_contexts],
  sign_models: [Model; sign_contexts] = [Model.new(); sign_contexts],
  refinement_models: [Model; 2] = [Model.new(); 2],
}

pub fn Walk.new(grids: [Grid], take forest: Forest) -> Walk {
  Walk { forest, waiting: grids.map(grid => first_squares(grid)) }
}

fn first_squares(grid: Grid) -> List<Node> {
  if grid.is_root() { [Node { x: 0, y: 0 }] } else { [] }
}

// Walks to the end of the last plane, or until the party runs out of bytes.
pub fn Walk.run<P: Party>(edit self, grids: [Grid], edit party: P) fails OutOfBytes {
  smallest_first =
    List.filled_by(grids.size, number => number).sorted_by(number => grids[number].depth)
  for plane in reverse 0..@code_plane_count(grids, edit party) {
    earlier = @coefficients.size
    @progress = Progress { found: u32(earlier), plane: u8(plane) }
    for number in smallest_first { @revisit(grids, number, edit party) }
    @refine(earlier, edit party)
  }
}

fn Walk.code_plane_count<P: Party>(self, grids: [Grid], edit party: P) -> Int fails OutOfBytes {
  var widest = 0, count = 0
  for grid in grids {
    if grid.is_root() {
      widest = max(widest, @forest.bit_width(grid, Node { x: 0, y: 0 }))
    }
  }

  for bit in 0..plane_count_bits {
    var model = Model.new()
    count |= Int(party.code(edit model, (widest >> bit) & 1 == 1)) << bit
  }

  count
}

// Tries each of a grid's waiting squares, and keeps those that still hold nothing.
fn Walk.revisit<P: Party>(edit self, grids: [Grid], number: Int, edit party: P) fails OutOfBytes {
  var squares = replace(edit @waiting[number], []), kept = 0
  for at in 0..squares.size {
    if squares.get(at + lookahead) is some(coming) { @prefetch(grids, number, coming, party) }
    node = squares[at]
    if @code_square(grids[number], node, 0, edit party) {
      @open(grids, number, node, edit party)
    } else {
      squares[kept] = node
      kept += 1
    }
  }

  squares.truncate(kept)
  @waiting[number] = squares
}

// In a large picture the walk mostly waits for memory, so it asks this many squares ahead.
const lookahead = 6

// Starts loading what's needed to try a square, and to open it as far as its first coefficient.
inline fn Walk.prefetch<P: Party>(self, grids: [Grid], number: Int, node: Node, party: P) {
  grid = grids[number]
  for level in 0..=grid.depth {
    @forest.prefetch(grids[number - level], Node { x: node.x << level, y: node.y << level })
  }

  party.prefetch(grid.band.start + ((Int(node.y) * grid.band.stride + Int(node.x)) << grid.depth))
}

// Codes whether a square holds a coefficient that reaches this plane.
inline fn Walk.code_square<P: Party>(
  edit self,
  grid: Grid,
  node: Node,
  situation: Int,
  edit party: P,
) -> Bool fails OutOfBytes {
  kind = Int(grid.band.channel > 0) * depth_classes + min(grid.depth, depth_classes - 1)
  context = (kind * situation_count + situation) * quadtrees.surroundings_count
    + @forest.surroundings(grid, node)
  party.code(edit @square_models[context], @forest.bit_width(grid, node) > @progress.plane)
}

// Finds the coefficients of a square that's known to hold at least one.
fn Walk.open<P: Party>(edit self, grids: [Grid], number: Int, node: Node, edit party: P)
    fails OutOfBytes {
  if grids[number].depth == 0 { return @add_coefficient(grids[number], node, edit party) }

  @forest.mark_found(grids[number], node)
  lower = grids[number - 1]
  (left, top) = (2 * Int(node.x), 2 * Int(node.y))
  (right, bottom) = (min(left + 2, lower.width), min(top + 2, lower.height))
  var quarters_left = (right - left) * (bottom - top), has_found = false
  for y in top..bottom {
    for x in left..right {
      quarter = Node { x: u16(x), y: u16(y) }
      is_implied = quarters_left == 1 and not has_found
      situation = if has_found { 1 } else { quarters_left }
      if is_implied or @code_square(lower, quarter, situation, edit party) {
        has_found = true
        @open(grids, number - 1, quarter, edit party)
      } else {
        @waiting[number - 1].push(quarter)
      }

      quarters_left -= 1
    }
  }
}

fn Walk.add_coefficient<P: Party>(edit self, grid: Grid, node: Node, edit party: P)
    fails OutOfBytes {
  band = grid.band
  place = band.start + Int(node.y) * band.stride + Int(node.x)
  (known_magnitude, known_sign) = party.look_up(band, place)
  context = (4 * band.channel + Int(band.orientation)) * quadtrees.nearby_signs_count
    + @forest.nearby_signs(grid, node)
  is_negative = party.code(edit @sign_models[context], known_sign)
  @forest.mark_found(grid, node, is_negative)

  magnitude = known_magnitude | (u32(1) << @progress.plane)
  sign = if is_negative { -1.0 } else { 1.0 }
  scale = F32(sign / (units_per_level * band.weight))
  @coefficients.push(Coefficient { place: u32(place), magnitude, scale })
  @progress.found += 1
  party.note(@progress, magnitude)
}

// Codes this plane's bit of each of the first `count` coefficients.
fn Walk.refine<P: Party>(edit self, count: Int, edit party: P) fails OutOfBytes {
  plane = @progress.plane
  for edit coefficient in @coefficients[..count] {
    upper_bits = coefficient.magnitude >> plane
    bit = party.code(edit @refinement_models[Int(upper_bits < 4)], upper_bits & 1 == 1)
    coefficient.magnitude |= u32(Int(bit)) << plane
    @progress.refined += 1
    party.note(@progress, coefficient.magnitude)
  }
}
