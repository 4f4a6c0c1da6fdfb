import random
import ./graph { Graph }
import ./model { Call, Sketch, plenty }
import ./plain_exact

fn solve(product: Product, steps: Size) -> Best {
  var best = Best { calls: [], ceiling: product.size() }, budget = Budget.new(steps)
  improve(product, edit best, edit budget)
  best
}

fn solve_pairs(sketch: Sketch, steps: Size) -> Best {
  solve(Product.new(sketch.graph(), sketch.graph()), steps)
}

fn expect_largest(sketch: Sketch, all: [Call], best: Best) {
  expect sketch.is_safe(best.calls.map(call => copy all[call]))
  expect best.calls.size == sketch.most_safe(all) and best.is_largest()
}

test "singles agree with brute force" (size: u8, seed: u64) {
  sketch = Sketch.of_seed(size % 25, seed)
  expect_largest(sketch, sketch.all_singles(), solve(Product.of_singles(sketch.graph()), plenty))
}

test "pairs agree with brute force" (size: u8, seed: u64) {
  sketch = Sketch.of_seed(size % 7, seed)
  expect_largest(sketch, sketch.all_pairs(), solve_pairs(sketch, plenty))
}

test "bit sets that fill a word, or spill into the next, agree with brute force" {
  size = each(63, 64, 65, 129)

  // Two syllables in three sound alike, which keeps brute force quick.
  var sketch = Sketch { size, edges: [] }, seed = size
  for a in 0..size {
    for b in 0..a {
      seed = seed * 48_271 % 2_147_483_647
      if seed % 3 != 0 { sketch.edges.push((a, b)) }
    }
  }

  expect_largest(sketch, sketch.all_singles(), solve(Product.of_singles(sketch.graph()), plenty))
}

test "a search that's cut short at any point claims no proof that it lacks" {
  ring = Sketch.ring(5)
  var was_cut_short = false
  for steps in 0..5000 by 5 {
    best = solve_pairs(ring, steps)
    expect ring.is_safe(best.calls.map(call => copy ring.all_pairs()[call]))
    expect best.ceiling == 25 or (best.ceiling == 5 and best.calls.size == 5)
    was_cut_short |= best.calls.size > 0 and not best.is_largest()
  }

  expect was_cut_short and solve_pairs(ring, plenty).is_largest()
}

// Starting from no calls makes the record rise many times while nodes are waiting in the ledger.
fn expect_plain(first: Graph, second: Graph, steps: Size, calls: List<Size> = []) {
  product = Product.new(first, second)
  start = Best { calls, ceiling: product.size() }
  var best = copy start, budget = Budget.new(steps)
  var plain_best = copy start, plain_budget = Budget.new(steps)
  improve(product, edit best, edit budget)
  plain_exact.improve(product, edit plain_best, edit plain_budget)
  expect best == plain_best and budget.left == plain_budget.left
}

test "the search matches the plain one on generated products" (
  seed: u64,
  sizes: [u8; 2],
  steps: u16,
) {
  set_time_limit(120s)
  first = Sketch.of_seed(1 + sizes[0] % 16, seed)
  second = Sketch.of_seed(1 + sizes[1] % 16, seed / 2)
  expect_plain(first.graph(), second.graph(), 30 * Int(steps))
}

test "the search matches the plain one on sets of several chunks, with lists and without" {
  set_time_limit(120s)
  first = each(Sketch.ring(23), Sketch.sparse(32, 4, 1), Sketch.of_seed(33, 2))
  second = each(Sketch.ring(23), Sketch.sparse(32, 3, 3), Sketch.of_seed(17, 4))
  expect_plain(first.graph(), second.graph(), 15_000_000)
}

test "the search matches the plain one on singles, and from a record that it can't beat" {
  set_time_limit(120s)
  expect_plain(Sketch.sparse(each(70, 512, 513), 5, 1).graph(), Graph.new(1), 10_000_000)
  singles = List.filled_by(7, at => Size(2 * at))
  combined = Product.new(Graph.ring(15), Graph.ring(15)).combine(singles, singles)
  expect_plain(Graph.ring(15), Graph.ring(15), 30_000_000, combined)
}

test "the search matches the plain one on a product that's too dense for batches" {
  set_time_limit(120s)
  var dense = Graph.new(36), rng = random.new(1)
  for a in 0..36 {
    for b in 0..a {
      if rng.below(100) < 85 { dense.confuse(a, b) }
    }
  }

  expect_plain(dense, dense, 30_000_000)
}

// Only a search that finishes has its ledger checked against its ceiling, and only one that comes
// back up its dive works out every shelved fork again.
test "a search that finishes, after its record has risen often, matches the plain one" (
  seed: u64,
  is_sparse: Bool,
  is_singles: Bool,
) {
  set_time_limit(120s)
  size = if is_singles { 60 } else { 8 }
  graph =
    (if is_sparse { Sketch.sparse(size, 3, seed) } else { Sketch.of_seed(size, seed) }).graph()
  second = if is_singles { Graph.new(1) } else { Sketch.of_seed(9, seed / 2).graph() }
  expect solve(Product.new(graph, second), plenty).is_largest()
  expect_plain(graph, second, plenty)
}

// It can be a round of batches ahead at each depth, so a short search may pay for far less.
test "a long search pays for at least two thirds of what it explores" {
  set_time_limit(120s)
  graph = each(Sketch.ring(15), Sketch.of_seed(33, 2), Sketch.sparse(32, 4, 1)).graph()
  product = Product.new(graph, graph)
  var best = Best { calls: [], ceiling: product.size() }, budget = Budget.new(plenty)
  var search = Search.new(product, 0)
  expect not search.run(edit best, edit budget)
  expect 2 * search.dead_ends <= 3 * plain_exact.count_dead_ends(product, plenty)
}
