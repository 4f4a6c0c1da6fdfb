import ./graph { Graph }
import ./model { Sketch }

test "after any moves, the chosen calls are safe and their counts are right" (
  seed: u64,
  moves: List<u8>,
) {
  sketch = Sketch.of_seed(6, seed)
  all = sketch.all_pairs()
  product = Product.new(sketch.graph(), sketch.graph())
  var budget = Budget.new(1_000_000_000)
  var walk = Walk.new(product, [], 0, edit budget) else panic("the budget is ample")
  for move in moves {
    call = Int(move) % all.size
    if walk.has(call) or walk.blockers[call].count > 2 { continue }
    expect walk.force(product, call, edit budget) and walk.has(call)

    chosen = walk.chosen().map(each => copy all[each])
    expect sketch.is_safe(chosen) and chosen.size == walk.size
    for at, blockers in walk.blockers {
      expect blockers.count == chosen.count(each => sketch.can_mix_up(each, all[at]))
    }
  }
}

test "on any budget, the walks lose nothing and leave the ceiling alone" (seed: u64, steps: u16) {
  sketch = Sketch.of_seed(6, seed)
  var best = Best { calls: [7], ceiling: 36 }, budget = Budget.new(steps)
  improve(Product.new(sketch.graph(), sketch.graph()), edit best, edit budget)
  expect best.calls.size >= 1 and best.ceiling == 36
  expect sketch.is_safe(best.calls.map(call => copy sketch.all_pairs()[call]))
}

test "the walks find the 39 pairs of a ring of 13, and stop there" {
  product = Product.new(Graph.ring(13), Graph.ring(13))
  singles: List<Size> = [0, 2, 4, 6, 8, 10]
  var best = Best { calls: product.combine(singles, singles), ceiling: 39 }
  var budget = Budget.new(40_000_000)
  improve(product, edit best, edit budget)
  expect best.calls.size == 39 and budget.left > 0
}
