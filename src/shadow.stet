// The flight masks turned around: for each cell, the beams that pass it. A few word-wide operations
// then rule out most of the angles that can't land in a set of cells.
import masks
import ./angles { Angles, Index, Span }
import ./beam { Beam, Strip }
import ./cell_set { Mask }
import ./flood { across, fill_runs }
import ./grid { Grid, TopRow }
import ./ray { Angle, Reach, slope_of }

const words = 8
const beam_count = 64 * words

type BeamSet = [u64; words]

// Some flight of each `crossing` beam may go through the cell. No flight of a `stopped` beam gets
// past a berry there and into the row above.
type Shadow { crossing: BeamSet, stopped: BeamSet }

// The beams go to the right, from straight up to the widest angle. Those to the left mirror them.
pub type Shadows {
  pub readonly grid: Grid,
  pub readonly angle_count: Index,
  // A row has one at every half cell, so that it serves whether it's long or short.
  cells: List<Shadow> = [],
  // For each beam's inner edge on each side, how many of the angles are to its left.
  edges: List<[u16; 2]> = [],
} where angle_count > 0
  claim @cells.is_empty()
    or @cells.size == @grid.rows * cells_per_row(@grid) and @edges.size == beam_count + 1
  claim every edge in @edges { edge[0] <= @angle_count and edge[1] <= @angle_count }

pub fn Shadows.new(grid: Grid, angles: Angles, reach: Reach) -> Shadows {
  claim result.grid == grid and result.angle_count == angles.size

  // With only a few angles, shadows would take more memory and time than they save.
  if angles.size < 2 * grid.columns { return Shadows { grid, angle_count: angles.size } }

  widest = max(-angles.first, angles.last)
  var edges = List.filled(beam_count + 1, [u16(0); 2]), slopes = [F32(0); beam_count + 1]
  for index in 0..=beam_count {
    angle = first_angle(index, widest)
    edges[index] = [u16(angles.count_up_to(-angle)), u16(angles.count_up_to(angle - 1))]
    slopes[index] = slope_of(min(angle, widest))
  }

  var cells = List.filled(grid.rows * cells_per_row(grid), Shadow {
    crossing: [0; words],
    stopped: [0; words],
  })

  cast(grid, slopes, it => it.crossed(), (cell, set) => { cells[cell].crossing = set })
  cast(grid, slopes, it => it.stopped_by(reach), (cell, set) => { cells[cell].stopped = set })
  Shadows { grid, angle_count: angles.size, cells, edges }
}

// Returns spans that hold every angle that lands in one of the targets. No two are adjacent.
pub fn Shadows.spans_toward(self, targets: [Mask], occupied: [Mask], top: TopRow) -> List<Span> {
  proved require targets.size <= occupied.size == @grid.rows
  proved require every row in 0..occupied.size {
    cell_set.fits(occupied[row], top.columns_in(@grid, row))
  }

  claim every span in result { span.is_within(@angle_count) }

  if @cells.is_empty() { return [Span { first: 0, last: @angle_count - 1 }] }

  [left, right] = @beams_toward(targets, occupied, top)
  var spans = List<Span>()
  spans.reserve(16)
  each_run(left, (inner, outer) => add(edit spans, @edges[outer][0], @edges[inner][0]))
  spans.reverse()
  each_run(right, (inner, outer) => add(edit spans, @edges[inner][1], @edges[outer][1]))
  spans
}

// Works upward through the empty cells that are open from below. Returns the left and right beams.
inline fn Shadows.beams_toward(
  self,
  targets: [Mask],
  occupied: [Mask],
  top: TopRow,
) -> [BeamSet; 2] {
  require targets.size <= occupied.size
  proved require not @cells.is_empty() and occupied.size == @grid.rows
  proved require every row in 0..occupied.size {
    cell_set.fits(occupied[row], top.columns_in(@grid, row))
  }

  var found = [[u64(0); words]; 2], stopped = [[u64(0); words]; 2], open = u64.max_value()

  // The berries in this row and below it have been added to `stopped`.
  var added = targets.size
  for row in reverse 0..targets.size {
    open = fill_runs(
      across(open, row, top),
      ~occupied[row] & (u64.max_value() >> (64 - top.columns_in(@grid, row))),
    )
    if open == 0 { break }
    if targets[row] & open == 0 { continue }

    for lower in row + 1..added {
      @each_shadow(lower, occupied[lower], top, (side, shadow) => {
        for k in 0..words { stopped[side][k] |= shadow.stopped[k] }
      })
    }

    added = row + 1
    @each_shadow(row, targets[row] & open, top, (side, shadow) => {
      for k in 0..words { found[side][k] |= shadow.crossing[k] & ~stopped[side][k] }
    })
  }

  found
}

// Visits each cell's shadow on the left, which is side 0, and on the right.
inline fn Shadows.each_shadow(self, row: Int, cells: Mask, top: TopRow, visit: fn(Int, Shadow)) {
  proved require not @cells.is_empty() and 0 <= row < @grid.rows
  proved require cell_set.fits(cells, top.columns_in(@grid, row))
  claim never panics

  shadows = @cells[row * cells_per_row(@grid)..][..cells_per_row(@grid)]
  var remaining = cells
  while remaining != 0 {
    invariant remaining & ~cells == 0

    column = remaining.trailing_zeros()
    prove has_bit(cells, column)
    halves = 2 * column + top.indent(row)
    visit(0, shadows[shadows.size - 1 - halves])
    visit(1, shadows[halves])
    remaining &= remaining - 1
  }
}

inline fn cells_per_row(grid: Grid) -> Int { 2 * grid.columns - 1 }

// Visits each unbroken run of beams, with its first beam and the one after its last.
inline fn each_run(beams: BeamSet, visit: fn(Int, Int)) {
  var carry: u64 = 0, first = 0
  for k, word in beams {
    var edges = word ^ ((word <<% 1) | carry)
    while edges != 0 {
      bit = edges.trailing_zeros()
      if (word >> bit) & 1 == 1 { first = 64 * k + bit } else { visit(first, 64 * k + bit) }
      edges &= edges - 1
    }

    carry = word >> 63
  }

  if carry == 1 { visit(first, beam_count) }
}

// Beams can be narrower than the steps between angles, so separate runs may join up.
inline fn add(edit spans: List<Span>, first: Int, end: Int) {
  if first >= end { return }
  if edit spans.last() is some(span) and first <= span.last + 1 and span.first <= end {
    span = Span { first: min(first, span.first), last: max(end - 1, span.last) }
  } else {
    spans.push(Span { first, last: end - 1 })
  }
}

// Low flights go further and so fan out more. Their beams are narrower to make up for it.
inline fn first_angle(index: Size, widest: Angle) -> Int {
  require index <= beam_count, widest >= 0

  (widest + 1) * index * (7 * beam_count - 3 * index) / (4 * beam_count * beam_count)
}

// Gives `store` each cell's index, with the beams whose strips it's in. A beam runs from one slope
// to the next.
simd fn cast(
  grid: Grid,
  slopes: [F32; beam_count + 1],
  strip_of: fn(Beam) -> Strip,
  store: fn(Int, BeamSet),
) {
  strips = List.filled_by(beam_count, index => strip_of(Beam(slopes[index], slopes[index + 1])))
  var firsts = [u8(0); beam_count], ends = [u8(0); beam_count]
  for number in 0..grid.rows {
    beam.find_halves(grid, number, strips, edit firsts, edit ends)
    for halves in 0..cells_per_row(grid) {
      var set = [u64(0); words]
      for k in 0..words {
        set[k] = masks.bitmask_x64(
          n => (firsts[64 * k + n] <= u8(halves)) & (u8(halves) < ends[64 * k + n])
        )
      }

      store(number * cells_per_row(grid) + halves, set)
    }
  }
}
