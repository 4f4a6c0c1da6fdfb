// A walk's state as a grid of bytes, with a row for each first syllable and a column for each
// second one. Choosing or evicting a call takes one vector operation for each row that it touches.
//
// The cell of a call that isn't chosen counts the chosen calls that block it. The cell of a chosen
// call holds `chosen` plus its row, so the largest cell in a column says where a blocker is.
//
// A Grid<parts, trios> has rows of one or two vectors. It changes them three at a time, so that one
// overflow guard covers all three. A move always takes one trio, and two if `trios` is more than 1,
// since a loop of varying length would cost a mispredicted branch. If `trios` is 3, others follow.
import masks
import ./product { Product, longest }

pub const part_size = 64
pub const rows = 128
const chosen: u8 = 128

// The most rows or columns that a grid can use, and the most blockers that a call can have. These
// leave a cell room to gain a blocker before it loses one.
const max_side = 124
const max_blockers = 126

// Trios are filled up with a row that's read from `idle_row` and written to `waste_row`.
const idle_row = 126
const waste_row = 127

// Cells that stand for no call hold this, so that they never look free.
const filler: u8 = 2

pub type Line = Int where 0 <= it < rows
type Part = [u8; part_size]

// Where a cell or a row is, when the rows are laid end to end.
pub type Place<parts> = u16 where it < rows * part_size * parts
pub type RowStart<parts> = u16 where it <= (rows - 1) * part_size * parts

data Trio<parts> { from: [RowStart<parts>; 3], to: [RowStart<parts>; 3] }

// The rows that a row's calls can block, starting with itself. The padding makes this 32 bytes.
data Reach<parts> { trios: [Trio<parts>; 2], size: u8, padding: [u8; 7] = [0; 7] }

// Bit k stands for column k.
pub data Columns { low: u64, high: u64 }

pub type Grid<parts, trios> {
  cells: [u8; rows * part_size * parts],
  // A row for each column, with 255 there, 1 in the others that it can block, and 0 in the rest.
  shapes: [u8; rows * part_size * parts],
  // For each column, one more than the largest cell that the last `choose` found in it.
  peaks: [u8; part_size * parts],
  reaches: [Reach<parts>; rows],
  shape_sizes: [u8; rows],
  later_trios: List<List<Trio<parts>>>,
}

// The sizes of the Grid that suits a product.
pub data Format { parts: Int, trios: Int }

// Returns none if the product has too many syllables, or a call could have too many blockers.
pub fn Format.of(product: Product, ceiling: Size) -> Format? {
  if max(product.firsts.size, product.seconds.size) > max_side { return none }
  if min(ceiling, product.most_confusable()) > max_blockers
      and most_cliques(product.firsts) * most_cliques(product.seconds) > max_blockers {
    return none
  }

  most_rows = product.firsts.map(others => others.size).max() else 0
  Format {
    parts: if product.seconds.size <= part_size { 1 } else { 2 },
    trios: if most_rows <= 3 { 1 } else if most_rows <= 6 { 2 } else { 3 },
  }
}

// Returns a number of cliques that's enough to cover any one of the neighborhoods. A clique of
// first syllables and a clique of second ones can only hold one blocker between them.
fn most_cliques(neighborhoods: [List<u32>]) -> Int {
  var most = 0
  for neighborhood in neighborhoods {
    var cliques = List<List<u32>>()
    for syllable in neighborhood {
      match cliques.find_where(clique => clique.all(it => neighborhoods[syllable].has(it))) {
        some(at) => cliques[at].push(syllable)
        none => cliques.push([syllable])
      }
    }

    most = max(most, cliques.size)
  }

  most
}

// Makes a grid that has no calls until it's laid out. That's done in place, since it's large.
pub inline fn Grid.blank<parts, trios>() -> Grid<parts, trios> {
  claim result.reaches_at_most(0, 0)

  unused = Trio<parts> { from: [0; 3], to: [0; 3] }
  Grid {
    cells: [filler; rows * part_size * parts],
    shapes: [0; rows * part_size * parts],
    peaks: [0; part_size * parts],
    reaches: [Reach<parts> { trios: [unused; 2], size: 0 }; rows],
    shape_sizes: [0; rows],
    later_trios: [],
  }
}

// No call blocks more rows or columns than these.
pub spec fn Grid.reaches_at_most<parts, trios>(self, most_rows: Int, most_columns: Int) -> Bool {
  every line in 0..rows {
    @reaches[line].size <= most_rows and @shape_sizes[line] <= most_columns
  }
}

pub fn Grid.lay_out<parts, trios>(edit self, product: Product) {
  proved require @reaches_at_most(0, 0)
  claim @reaches_at_most(longest(product.firsts), longest(product.seconds))

  width = part_size * parts
  idle = Trio<parts> { from: [u16(idle_row * width); 3], to: [u16(waste_row * width); 3] }
  for row, others in product.firsts {
    var all = List.filled(max(others.size.ceil_div(3), 2), idle)
    for at, other in [u32(row)] + others.filter(it => it != row) {
      all[at / 3].from[at % 3] = u16(Int(other) * width)
      all[at / 3].to[at % 3] = u16(Int(other) * width)
    }

    @reaches[row] = Reach { trios: [all[0], all[1]], size: u8(others.size) }
    @later_trios.push(copy all[2..])
    @cells[row * width..row * width + product.seconds.size].fill(0)
  }

  for column, others in product.seconds {
    for other in others {
      @shapes[column * width + other] = if other == column { 255 } else { 1 }
    }

    @shape_sizes[column] = u8(others.size)
  }
}

// A call, by its syllables.
pub data Spot { row: Line, column: Line }

pub inline fn Grid.spot<parts, trios>(self, place: Place<parts>) -> Spot {
  Spot { row: Int(place) / (part_size * parts), column: Int(place) % (part_size * parts) }
}

// Returns how many chosen calls block this one, or 128 or more if it's chosen itself.
pub inline fn Grid.blockers<parts, trios>(self, place: Place<parts>) -> u8 { @cells[place] }

pub inline fn Grid.confusable_count<parts, trios>(self, spot: Spot) -> Int {
  claim every most_rows: Size {
    every most_columns: Size {
      if @reaches_at_most(most_rows, most_columns) { result <= most_rows * most_columns }
    }
  }

  Int(@reaches[spot.row].size) * Int(@shape_sizes[spot.column])
}

pub fn Grid.chosen_calls<parts, trios>(self, product: Product) -> List<Size> {
  var calls = List<Size>()
  for row in 0..product.firsts.size {
    for column in 0..product.seconds.size {
      if @cells[row * part_size * parts + column] >= chosen {
        calls.push(product.call(row, column))
      }
    }
  }

  calls
}

// Chooses a call that has at most two blockers, and returns their columns. The caller has to evict
// them next.
pub inline fn Grid.choose<parts, trios>(edit self, spot: Spot) -> Columns {
  low = @choose_part(spot, 0)
  Columns { low, high: if parts == 1 { 0 } else { @choose_part(spot, part_size) } }
}

// Returns a blocker of the call that was just chosen.
pub inline fn Grid.first_blocker<parts, trios>(self, columns: Columns) -> Spot {
  column = columns.first<parts>()
  Spot { row: Int(@peaks[column]) - chosen - 1, column }
}

// Returns the second blocker of the call that was just chosen, once the first has been evicted.
pub inline fn Grid.second_blocker<parts, trios>(self, spot: Spot, columns: Columns) -> Spot {
  column = columns.last<parts>()
  own = spot.row * part_size * parts + spot.column
  var peak: u8 = 0
  @each_row(spot.row, start => {
    place = Int(start) + column
    peak = max(peak, @cells[place] & if place == own { 0 } else { 255 })
  })

  Spot { row: Int(peak) - chosen - 1, column }
}

// Returns false if this certainly set no call free.
pub inline fn Grid.evict<parts, trios>(edit self, spot: Spot) -> Bool {
  var least = [u8(255); part_size]
  @evict_part(spot, 0, edit least)
  if parts == 2 { @evict_part(spot, part_size, edit least) }
  masks.bitmask_x64(k => least[k] == 0) != 0
}

// Returns where the last row starts that has a free call near this one, or -1 if there's none. A
// call is free if it has no blocker, and near if it's confusable.
pub inline fn Grid.last_free_row<parts, trios>(self, spot: Spot) -> Int {
  var last = -1
  @each_row(spot.row, start => {
    free = @free_columns(start, spot.column)
    last = max(last, if (free.low | free.high) == 0 { -1 } else { start })
  })

  last
}

// Returns the last free call of such a row.
pub inline fn Grid.last_free<parts, trios>(self, start: RowStart<parts>, column: Line) -> Spot {
  Spot { row: Int(start) / (part_size * parts), column: @free_columns(start, column).last<parts>() }
}

inline fn Grid.free_columns<parts, trios>(self, start: Int, column: Line) -> Columns {
  low = @free_in(start, column, 0)
  Columns { low, high: if parts == 1 { 0 } else { @free_in(start, column, part_size) } }
}

inline fn Grid.free_in<parts, trios>(self, start: Int, column: Line, offset: Int) -> u64 {
  shape = column * part_size * parts + offset
  masks.bitmask_x64(k => @cells[start + offset + k] < min(@shapes[shape + k], 1))
}

inline fn Grid.each_row<parts, trios>(self, row: Line, visit: fn(Int)) {
  @reaches[row].trios[0].each_row(visit)
  if trios > 1 { @reaches[row].trios[1].each_row(visit) }
  if trios > 2 {
    for trio in @later_trios[row] { trio.each_row(visit) }
  }
}

inline fn Trio.each_row<parts>(self, visit: fn(Int)) {
  visit(@from[0])
  visit(@from[1])
  visit(@from[2])
}

inline fn Grid.choose_part<parts, trios>(edit self, spot: Spot, offset: Int) -> u64 {
  shape = load(@shapes, spot.column * part_size * parts + offset)
  ones = at_most(shape, 1)
  own = at_most(shape, chosen + u8(spot.row))
  var peak = [u8(0); part_size]
  add(edit @cells, @reaches[spot.row].trios[0], offset, ones, edit peak, own, has_own_row: true)
  if trios > 1 {
    add(edit @cells, @reaches[spot.row].trios[1], offset, ones, edit peak, own)
  }

  if trios > 2 {
    for trio in @later_trios[spot.row] { add(edit @cells, trio, offset, ones, edit peak, own) }
  }

  store(edit @peaks, offset, peak)
  var limit = [u8(0); part_size]
  for k in 0..part_size {
    limit[k] = if shape[k] == 0 { 255 } else { chosen }
  }

  masks.bitmask_x64(k => peak[k] > limit[k])
}

inline fn Grid.evict_part<parts, trios>(edit self, spot: Spot, offset: Int, edit least: Part) {
  shape = load(@shapes, spot.column * part_size * parts + offset)
  ones = at_most(shape, 1)
  own = at_most(shape, chosen + u8(spot.row))
  subtract(
    edit @cells,
    @reaches[spot.row].trios[0],
    offset,
    ones,
    edit least,
    own,
    has_own_row: true,
  )
  if trios > 1 {
    subtract(edit @cells, @reaches[spot.row].trios[1], offset, ones, edit least, own)
  }

  if trios > 2 {
    for trio in @later_trios[spot.row] {
      subtract(edit @cells, trio, offset, ones, edit least, own)
    }
  }
}

// Adds `ones` to a trio's rows, but `own` to the call's own row. The guard on `top` covers the
// other sums.
inline fn add<parts, n>(
  edit cells: [u8; n],
  trio: Trio<parts>,
  offset: Int,
  ones: Part,
  edit peak: Part,
  own: Part,
  has_own_row: Bool = false,
) {
  a = load(cells, Int(trio.from[0]) + offset)
  b = load(cells, Int(trio.from[1]) + offset)
  c = load(cells, Int(trio.from[2]) + offset)
  var top = [u8(0); part_size]
  var new_a = [u8(0); part_size], new_b = [u8(0); part_size], new_c = [u8(0); part_size]
  for k in 0..part_size {
    top[k] = max(max(a[k], b[k]), c[k]) + ones[k]
    new_a[k] = a[k] + ones[k]
    new_b[k] = b[k] + ones[k]
    new_c[k] = c[k] + ones[k]
  }

  for k in 0..part_size { peak[k] = max(peak[k], top[k]) }
  if has_own_row {
    for k in 0..part_size { cells[Int(trio.from[0]) + offset + k] = a[k] + own[k] }
  } else {
    store(edit cells, Int(trio.to[0]) + offset, new_a)
  }

  store(edit cells, Int(trio.to[1]) + offset, new_b)
  store(edit cells, Int(trio.to[2]) + offset, new_c)
}

// Undoes `add`.
inline fn subtract<parts, n>(
  edit cells: [u8; n],
  trio: Trio<parts>,
  offset: Int,
  ones: Part,
  edit least: Part,
  own: Part,
  has_own_row: Bool = false,
) {
  a = load(cells, Int(trio.from[0]) + offset)
  b = load(cells, Int(trio.from[1]) + offset)
  c = load(cells, Int(trio.from[2]) + offset)
  var bottom = [u8(0); part_size]
  var new_a = [u8(0); part_size], new_b = [u8(0); part_size], new_c = [u8(0); part_size]
  for k in 0..part_size {
    bottom[k] = min(min(a[k], b[k]), c[k]) - ones[k]
    new_a[k] = a[k] - ones[k]
    new_b[k] = b[k] - ones[k]
    new_c[k] = c[k] - ones[k]
  }

  for k in 0..part_size { least[k] = min(least[k], bottom[k]) }
  if has_own_row {
    for k in 0..part_size { cells[Int(trio.from[0]) + offset + k] = a[k] - own[k] }
  } else {
    store(edit cells, Int(trio.to[0]) + offset, new_a)
  }

  store(edit cells, Int(trio.to[1]) + offset, new_b)
  store(edit cells, Int(trio.to[2]) + offset, new_c)
}

inline fn load<n>(bytes: [u8; n], start: Int) -> Part {
  var part = [u8(0); part_size]
  for k in 0..part_size { part[k] = bytes[start + k] }
  part
}

inline fn store<n>(edit bytes: [u8; n], start: Int, part: Part) {
  for k in 0..part_size { bytes[start + k] = part[k] }
}

inline fn at_most(part: Part, limit: u8) -> Part {
  var lower = [u8(0); part_size]
  for k in 0..part_size { lower[k] = min(part[k], limit) }
  lower
}

// This and `last` have no branch, since either word is as likely as the other.
inline fn Columns.first<parts>(self) -> Int {
  @low.trailing_zeros() + if parts == 1 { 0 } else { @high.trailing_zeros() & -Int(@low == 0) }
}

inline fn Columns.last<parts>(self) -> Int {
  in_low = @low.bit_width() - 1
  if parts == 1 { in_low } else { max(in_low, (63 + @high.bit_width()) | -Int(@high == 0)) }
}
