import ./model { Sketch }

test "no vocabulary is above its ceiling" (size: u8, seed: u64) {
  sketch = Sketch.of_seed(size % 7, seed)
  cover = Cover.of(sketch.graph())
  most_singles = sketch.most_safe(sketch.all_singles())
  expect most_singles <= cover.ceiling(1)
  expect sketch.most_safe(sketch.all_pairs()) <= cover.ceiling(most_singles)
}

test "a clique has its start, no syllable twice, and only ones that sound alike" (
  seed: u64,
  appearances: [Int; 16],
) {
  sketch = Sketch.of_seed(16, seed)
  for start in 0..16 {
    clique = grow_clique(sketch.graph(), start, appearances)
    expect clique.has(start) and Set.of(clique).size == clique.size
    expect clique.all(a => clique.all(b => sketch.can_mix_up([a], [b])))
  }
}

// The sizes are from Hales, "Numerical invariants and the strong product of graphs", 1973.
test "the ceilings of a ring are its known sizes" {
  (size, singles, pairs) = each((5, 2, 5), (6, 3, 9), (7, 3, 10), (13, 6, 39), (61, 30, 915))
  cover = Cover.of(Graph.ring(size))
  expect cover.ceiling(1) == singles and cover.ceiling(singles) == pairs
}
