// The fast form of a walk. It makes the same moves as anneal.stet, at the same prices, but on a
// grid and with its dice rolled in blocks. It stops while the budget can still pay for any move in
// full, and leaves the last few, which may be cut short, to the ordinary walk.
import ./anneal { Chill, move_price, steps_per_try }
import ./budget { Budget, Steps }
import ./dice { Block, Dice, lanes, stretch }
import ./grid { Format, Grid, Line, Place, Spot, part_size, rows }
import ./product { Best, Product, longest }

// What a sprint may spend after it last saw that there were steps to spare: a stretch of tries, a
// move, every call that the move sets free, and a copy of the vocabulary.
pub fn margin(product: Product, ceiling: Size) -> Steps {
  steps_per_try * stretch
    + (1 + most_freed(product, ceiling)) * move_price(product.most_confusable())
    + product.size()
}

// The calls that a move sets free are near the two that it evicted, and are safe together. A move
// takes no more than this in any case, so that the margin doesn't depend on the grid being right.
fn most_freed(product: Product, ceiling: Size) -> Size {
  min(2 * product.most_confusable(), ceiling)
}

// Walks on from `calls`, until the best is the largest or no more than the margin is left.
pub fn run(
  format: Format,
  product: Product,
  chill: Chill,
  edit calls: List<Size>,
  edit dice: Dice,
  edit best: Best,
  edit budget: Budget,
) {
  require budget.left >= margin(product, best.ceiling)
  claim budget.left <= old budget.left

  spare = budget.left - margin(product, best.ceiling)
  spent = match (format.parts, format.trios) {
    (1, 1) => run_on<1, 1>(product, chill, spare, edit calls, edit dice, edit best)
    (1, 2) => run_on<1, 2>(product, chill, spare, edit calls, edit dice, edit best)
    (1, _) => run_on<1, 3>(product, chill, spare, edit calls, edit dice, edit best)
    (_, 1) => run_on<2, 1>(product, chill, spare, edit calls, edit dice, edit best)
    (_, 2) => run_on<2, 2>(product, chill, spare, edit calls, edit dice, edit best)
    (_, _) => run_on<2, 3>(product, chill, spare, edit calls, edit dice, edit best)
  }

  budget.settle(spent)
}

const block_size = lanes * stretch

// A block of tries, in which those of one stretch are `lanes` apart. A try is made if its call has
// no more blockers than its limit. There's room for `next_move` to look beyond the end.
data Tries<parts> {
  places: [Place<parts>; block_size + 4 * lanes],
  limits: [u8; block_size + 4 * lanes],
}

// Returns the steps that it took.
simd fn run_on<parts, trios>(
  product: Product,
  chill: Chill,
  steps: Steps,
  edit calls: List<Size>,
  edit dice: Dice,
  edit best: Best,
) -> Steps {
  claim if margin(product, old best.ceiling) returns most { result <= steps + most }

  frees = most_freed(product, best.ceiling)
  spec widest = Most { rows: longest(product.firsts), columns: longest(product.seconds) }
  var grid = Grid<parts, trios>.blank()
  grid.lay_out(product)
  for call in calls {
    (row, column) = product.syllables(call)
    _ = grid.choose(Spot { row, column })
  }

  var tries = Tries<parts> {
    places: [0; block_size + 4 * lanes],
    limits: [0; block_size + 4 * lanes],
  }

  var block = Block.starting_at(dice), spare: Int = steps, lead: Int = calls.size - best.calls.size
  var next_block = block, lane: Size = lanes - 1
  loop {
    invariant spare >= 0 and grid.reaches_at_most(widest.rows, widest.columns)
    decreases spare

    // A `for` over the lanes would be unrolled, with a copy of the move for each.
    lane = (lane + 1) % lanes
    if lane == 0 {
      block = next_block
      next_block = tries.deal(block, u32(product.firsts.size), u32(product.seconds.size), chill)
    }

    var at: Size = lane
    spec before = spare
    while spare >= 0 {
      invariant -(1 + frees) * widest.price() - product.size() <= spare <= before
      invariant grid.reaches_at_most(widest.rows, widest.columns)
        and (at >= lanes or spare == before)
      decreases max(block_size - at, 0)

      place = tries.next_move(grid, edit at)
      if at >= block_size { break }
      at += lanes
      move(edit grid, place, frees, edit lead, edit spare, proof_only(widest))
      if lead > 0 {
        spare -= product.size()
        best.calls = grid.chosen_calls(product)
        lead = 0
        if best.is_largest() { break }
      }
    }

    rolls = min(at / lanes, stretch)
    spare -= steps_per_try * rolls
    if spare < 0 or best.is_largest() {
      dice = block.dice_at(lane, rolls)
      calls = grid.chosen_calls(product)
      return steps - spare
    }
  }
}

// The most rows and columns that a call blocks.
spec data Most { rows: Size, columns: Size }

spec fn Most.price(self) -> Int {
  anneal.steps_per_move + anneal.steps_per_neighbor * @rows * @columns
}

// Advances to the next try that's made, or beyond the block if there's none, and returns its place.
inline fn Tries.next_move<parts, trios>(
  self,
  grid: Grid<parts, trios>,
  edit at: Size,
) -> Place<parts> {
  // This is unrolled by hand, since an inner loop with a `return` gets four copies of the move.
  var place: Place<parts> = 0
  while at < block_size {
    place = @places[at]
    if grid.blockers(place) <= @limits[at] { break }
    at += lanes
    place = @places[at]
    if grid.blockers(place) <= @limits[at] { break }
    at += lanes
    place = @places[at]
    if grid.blockers(place) <= @limits[at] { break }
    at += lanes
    place = @places[at]
    if grid.blockers(place) <= @limits[at] { break }
    at += lanes
  }

  place
}

// Forces a call in. `lead` is how many more calls are chosen than the best vocabulary has.
inline fn move<parts, trios>(
  edit grid: Grid<parts, trios>,
  place: Place<parts>,
  frees: Size,
  edit lead: Int,
  edit spare: Int,
  most: ProofOnly<Most>,
) {
  proved require grid.reaches_at_most(most.rows, most.columns)
  claim grid.reaches_at_most(most.rows, most.columns)
  claim old spare - (1 + frees) * most.price() <= spare <= old spare

  spot = grid.spot(place)
  blockers = grid.blockers(place)
  spare -= move_price(grid.confusable_count(spot))
  columns = grid.choose(spot)
  if blockers == 1 {
    blocker = grid.first_blocker(columns)
    if not grid.evict(blocker) { return }
    for taken in 0..frees {
      invariant grid.reaches_at_most(most.rows, most.columns)
      invariant old spare - (1 + taken) * most.price() <= spare <= old spare

      start = grid.last_free_row(blocker)
      if not take_free(edit grid, start, blocker.column, edit lead, edit spare, most) { return }
    }
  } else if blockers == 2 {
    one = grid.first_blocker(columns)
    one_frees = grid.evict(one)
    other = grid.second_blocker(spot, columns)
    other_frees = grid.evict(other)
    lead -= 1
    if not (one_frees | other_frees) { return }

    // The calls around the earlier of the two are taken first.
    is_one_earlier = one.row * rows + one.column < other.row * rows + other.column
    for taken in 0..frees {
      invariant grid.reaches_at_most(most.rows, most.columns)
      invariant old spare - (1 + taken) * most.price() <= spare <= old spare

      near_one = grid.last_free_row(one)
      near_other = grid.last_free_row(other)
      is_near_one = (near_other < 0) | (is_one_earlier & (near_one >= 0))
      start = if is_near_one { near_one } else { near_other }
      column = if is_near_one { one.column } else { other.column }
      if not take_free(edit grid, start, column, edit lead, edit spare, most) { return }
    }
  } else {
    lead += 1
  }
}

inline fn take_free<parts, trios>(
  edit grid: Grid<parts, trios>,
  start: Int,
  column: Line,
  edit lead: Int,
  edit spare: Int,
  most: ProofOnly<Most>,
) -> Bool {
  proved require grid.reaches_at_most(most.rows, most.columns)
  claim grid.reaches_at_most(most.rows, most.columns)
    and old spare - most.price() <= spare <= old spare

  if start < 0 { return false }

  spot = grid.last_free(u16(start), column)
  spare -= move_price(grid.confusable_count(spot))
  _ = grid.choose(spot)
  lead += 1
  true
}

type RowCount = u32 where it <= rows
type ColumnCount<parts> = u32 where it <= part_size * parts

// Returns the block after this one.
//
// A roll is a fraction. Multiplying it by the number of rows picks a row, and leaves a fraction
// that picks the column. That's the same call as multiplying by the number of calls. Vectors only
// multiply 32 bits at a time.
simd fn Tries.deal<parts>(
  edit self,
  block: Block,
  row_count: RowCount,
  column_count: ColumnCount<parts>,
  chill: Chill,
) -> Block {
  luck_mask = (u64(1) << chill) - 1
  block.roll((at, rolls) => {
    var places = [u64(0); lanes], limits = [u64(0); lanes]
    for lane in 0..lanes {
      low = low_half(rolls[lane]) * u64(row_count)
      high = low_half(rolls[lane] >> 32) * u64(row_count) + (low >> 32)
      rest = low_half(high) * u64(column_count) + ((low_half(low) * u64(column_count)) >> 32)
      places[lane] = (high >> 32) * u64(part_size * parts) + (rest >> 32)
      limits[lane] = if (rolls[lane] & luck_mask) == 0 { 2 } else { 1 }
    }

    for lane in 0..lanes { @places[at * lanes + lane] = u16(places[lane]) }
    for lane in 0..lanes { @limits[at * lanes + lane] = u8(limits[lane]) }
  })
}

inline fn low_half(word: u64) -> u64 { u64(u32.wrap(word)) }
