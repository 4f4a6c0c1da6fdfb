import ./graph { Graph }
import ./model { Sketch, plenty }
import ./plain_anneal

test "after any moves, the chosen calls are safe and their counts are right" (
  seed: u64,
  moves: List<u8>,
) {
  sketch = Sketch.of_seed(6, seed)
  all = sketch.all_pairs()
  product = Product.new(sketch.graph(), sketch.graph())
  var budget = Budget.new(plenty)
  var walk = Walk.new(product, [], 0, edit budget) else panic("the budget is ample")
  for move in moves {
    call = Int(move) % all.size
    if walk.has(call) or walk.blockers[call].count > 2 { continue }
    expect walk.force(product, call, edit budget) and walk.has(call)

    chosen = walk.chosen().map(each => copy all[each])
    expect sketch.is_safe(chosen) and chosen.size == walk.size
    for at, blockers in walk.blockers {
      mark = if chosen.has(all[at]) { chosen_mark } else { 0 }
      expect blockers.count == mark + chosen.count(each => sketch.can_mix_up(each, all[at]))
    }
  }
}

test "on any budget, the walks lose nothing and leave the ceiling alone" (seed: u64, steps: u16) {
  sketch = Sketch.of_seed(6, seed)
  var best = Best { calls: [7], ceiling: 36 }, budget = Budget.new(steps)
  improve(Product.new(sketch.graph(), sketch.graph()), edit best, edit budget)
  expect best.calls.size >= 1 and best.ceiling == 36
  expect sketch.is_safe(best.calls.map(call => copy sketch.all_pairs()[call]))
}

test "the walks find the 39 pairs of a ring of 13, and stop there" {
  product = Product.new(Graph.ring(13), Graph.ring(13))
  singles: List<Size> = [0, 2, 4, 6, 8, 10]
  var best = Best { calls: product.combine(singles, singles), ceiling: 39 }
  var budget = Budget.new(40_000_000)
  improve(product, edit best, edit budget)
  expect best.calls.size == 39 and budget.left > 0
}

test "the walks stay clear of kept calls, and find the most that fit beside them" (
  seed: u64,
  picks: List<u8>,
) {
  sketch = Sketch.of_seed(6, seed)
  all = sketch.all_pairs()
  kept = sketch.safe_picks(all, [u8(7)] + picks.first_items(2))
  product = Product.new(sketch.graph(), sketch.graph())
  var best = Best { calls: [], ceiling: 36 }, budget = Budget.new(400_000)
  improve(product, edit best, edit budget, kept.map(call => product.call(call[0], call[1])))
  expect sketch.is_safe(kept + best.calls.map(call => copy all[call]))
  expect best.calls.size == sketch.most_beside(kept, all)
}

// The walks start from nothing, so that they pass through many records and unblocked calls.
fn expect_plain(first: Graph, second: Graph, steps: Steps, ceiling: Size? = none) {
  product = Product.new(first, second)
  start = Best { calls: [], ceiling: ceiling else product.size() }
  var best = copy start, budget = Budget.new(steps)
  var plain_best = copy start, plain_budget = Budget.new(steps)
  improve(product, edit best, edit budget)
  plain_anneal.improve(product, edit plain_best, edit plain_budget)
  expect best == plain_best and budget.left == plain_budget.left
}

test "the walks match the plain ones on generated products" (
  seed: u64,
  sizes: [u8; 2],
  steps: u16,
) {
  set_time_limit(120s)
  first = Sketch.of_seed(1 + sizes[0] % 12, seed)
  second = Sketch.of_seed(1 + sizes[1] % 12, seed / 2)
  expect_plain(first.graph(), second.graph(), 40 * Int(steps))
}

test "the walks match the plain ones on every format of grid, and on none" {
  set_time_limit(120s)
  first = each(Sketch.ring(9), Sketch.sparse(14, 5, 1), Sketch.sparse(16, 9, 2))
  second = Sketch.sparse(each(1, 63, 64, 65, 124, 125), 4, 3)
  expect_plain(first.graph(), second.graph(), 12_000_000)
}

test "the walks match the plain ones at a grid's last row, and when they reach the ceiling" {
  set_time_limit(120s)
  expect_plain(Graph.ring(124), Graph.ring(7), 8_000_000)
  expect_plain(Graph.ring(13), Graph.ring(13), 8_000_000, ceiling: 39)
}

test "the walks match the plain ones when a call has as many blockers as a grid can count" {
  set_time_limit(120s)
  expect_plain(Sketch.star(10).graph(), Sketch.star(15).graph(), 12_000_000)
}

// The generated products above all fit in one vector.
test "the walks match the plain ones on generated wide products" (
  seed: u64,
  sizes: [u8; 2],
  most_alike: u8,
) {
  set_time_limit(120s)
  first = Sketch.sparse(2 + sizes[0] % 10, 1 + most_alike % 9, seed)
  second = Sketch.sparse(60 + sizes[1] % 65, 1 + most_alike / 32, seed / 2)
  expect_plain(first.graph(), second.graph(), 2_500_000)
}
