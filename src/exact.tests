import ./model { Call, Sketch }

const plenty = 1_000_000_000

fn solve(product: Product, steps: Size) -> Best {
  var best = Best { calls: [], ceiling: product.size() }, budget = Budget.new(steps)
  improve(product, edit best, edit budget)
  best
}

fn solve_pairs(sketch: Sketch, steps: Size) -> Best {
  solve(Product.new(sketch.graph(), sketch.graph()), steps)
}

fn expect_largest(sketch: Sketch, all: [Call], best: Best) {
  expect sketch.is_safe(best.calls.map(call => copy all[call]))
  expect best.calls.size == sketch.most_safe(all) and best.is_largest()
}

test "singles agree with brute force" (size: u8, seed: u64) {
  sketch = Sketch.of_seed(size % 25, seed)
  expect_largest(sketch, sketch.all_singles(), solve(Product.of_singles(sketch.graph()), plenty))
}

test "pairs agree with brute force" (size: u8, seed: u64) {
  sketch = Sketch.of_seed(size % 7, seed)
  expect_largest(sketch, sketch.all_pairs(), solve_pairs(sketch, plenty))
}

test "bit sets that fill a word, or spill into the next, agree with brute force" {
  size = each(63, 64, 65, 129)

  // Two syllables in three sound alike, which keeps brute force quick.
  var sketch = Sketch { size, edges: [] }, seed = size
  for a in 0..size {
    for b in 0..a {
      seed = seed * 48_271 % 2_147_483_647
      if seed % 3 != 0 { sketch.edges.push((a, b)) }
    }
  }

  expect_largest(sketch, sketch.all_singles(), solve(Product.of_singles(sketch.graph()), plenty))
}

test "a search that's cut short at any point claims no proof that it lacks" {
  ring = Sketch.ring(5)
  var was_cut_short = false
  for steps in 0..5000 by 5 {
    best = solve_pairs(ring, steps)
    expect ring.is_safe(best.calls.map(call => copy ring.all_pairs()[call]))
    expect best.ceiling == 25 or (best.ceiling == 5 and best.calls.size == 5)
    was_cut_short |= best.calls.size > 0 and not best.is_largest()
  }

  expect was_cut_short and solve_pairs(ring, plenty).is_largest()
}
