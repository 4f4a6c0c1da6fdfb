import ./model { Call, Sketch, plenty }
import ./verdict

// Expects all that has to hold whatever the budget is, apart from the ceilings.
fn coin_safely(sketch: Sketch, steps: Steps) -> Coinage {
  coinage = coin(sketch.graph(), steps)
  singles: List<Call> = coinage.vocabulary.singles.map(single => [single])
  var pairs = List<Call>()
  for first, seconds in coinage.vocabulary.pairs {
    for second in seconds { pairs.push([first, second]) }
  }

  expect sketch.is_safe(singles) and sketch.is_safe(pairs)
  expect singles.size >= 1 and pairs.size >= singles.size * singles.size
  expect coinage.single_bounds().found == singles.size and coinage.pair_bounds().found == pairs.size
  coinage
}

fn exactly(size: Size) -> Bounds { Bounds { found: size, ceiling: size } }

fn expect_exact(sketch: Sketch) {
  coinage = coin_safely(sketch, plenty)
  expect coinage.single_bounds() == exactly(sketch.most_safe(sketch.all_singles()))
  expect coinage.pair_bounds() == exactly(sketch.most_safe(sketch.all_pairs()))
}

test "five syllables in a ring give two singles and five pairs" {
  coinage = coin_safely(Sketch.ring(5), plenty)
  expect coinage.single_bounds() == exactly(2) and coinage.pair_bounds() == exactly(5)
  expect verdict.judge(coinage.single_bounds(), coinage.pair_bounds()) == :pairs_win
}

test "every graph of up to five syllables agrees with brute force" {
  set_time_limit(120s)
  for size in 1..=5 {
    for mask in 0..1 << (size * (size - 1) / 2) { expect_exact(Sketch.of_mask(size, u64(mask))) }
  }
}

test "graphs of six and seven syllables agree with brute force" (is_seven: Bool, seed: u64) {
  set_time_limit(120s)
  expect_exact(Sketch.of_seed(if is_seven { 7 } else { 6 }, seed))
}

test "on any budget, the true sizes are within the bounds" (size: u8, seed: u64, steps: u16) {
  sketch = Sketch.of_seed(1 + size % 6, seed)
  coinage = coin_safely(sketch, steps)
  expect sketch.most_safe(sketch.all_singles()) <= coinage.singles_ceiling
  expect sketch.most_safe(sketch.all_pairs()) <= coinage.pairs_ceiling
}

// Two rings of five, with their syllables interleaved, and two syllables that sound alike.
test "separate clusters are solved exactly, though the whole product is too large for that" {
  edges = List.filled_by(10, a => (Size(a), Size((a + 2) % 10))) + [(Size(10), Size(11))]
  coinage = coin_safely(Sketch { size: 12, edges }, 1_000_000)
  expect coinage.single_bounds() == exactly(2 + 2 + 1)
  expect coinage.pair_bounds() == exactly(4 * 5 + 4 * 2 + 1)
}

test "an even ring is settled with no search at all" {
  coinage = coin_safely(Sketch.ring(20), 0)
  expect coinage.single_bounds() == exactly(10) and coinage.pair_bounds() == exactly(100)
}

// These are too large for brute force. Branch and bound on the whole product takes none of the
// shortcuts, so it checks the dropped syllables, the clusters, the covers and the walks together.
test "the shortcuts agree with a search of the whole product" (seed: u64, steps: u16) {
  set_time_limit(120s)
  var sketch = Sketch.of_seed(9, seed)
  if seed % 2 == 0 { sketch.plant_ring() }

  var whole = Best { calls: [], ceiling: 81 }, budget = Budget.new(plenty)
  exact.improve(Product.new(sketch.graph(), sketch.graph()), edit whole, edit budget)
  expect whole.is_largest()
  expect coin_safely(sketch, plenty).pair_bounds() == exactly(whole.calls.size)
  expect coin_safely(sketch, steps).pairs_ceiling >= whole.calls.size
}

test "ceilings hold even where the first singles that are tried aren't the best" {
  var missed = 0
  for seed in 0..200 {
    sketch = Sketch.of_seed(14, u64(seed))
    most = sketch.most_safe(sketch.all_singles())
    coinage = coin_safely(sketch, 0)
    expect coinage.singles_ceiling >= most and coinage.pairs_ceiling >= most * most
    missed += Int(coinage.vocabulary.singles.size < most)
  }

  expect missed > 0
}

// Covers settle most small graphs, but here they allow 5 singles and 20 pairs. Lovász showed in
// 1979 that no length of call beats its four singles.
test "the Petersen graph is settled by branch and bound" {
  set_time_limit(120s)
  var petersen = Sketch { size: 10, edges: Sketch.ring(5).edges }
  for a in 0..5 {
    petersen.edges.extend([(Size(a), Size(5 + a)), (Size(5 + a), Size(5 + (a + 2) % 5))])
  }

  expect coin_safely(petersen, 0).singles_ceiling > 4

  coinage = coin_safely(petersen, plenty)
  expect coinage.single_bounds() == exactly(4) and coinage.pair_bounds() == exactly(16)
}
