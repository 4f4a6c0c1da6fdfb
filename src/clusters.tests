import ./model { Sketch }

fn members(sketch: Sketch) -> List<List<Size>> {
  split(sketch.graph()).clusters.map(cluster => copy cluster.syllables)
}

test "one of a group that all sound alike is enough" {
  expect members(Sketch { size: 4, edges: [(0, 1), (1, 2), (0, 2)] }) == [[0], [3]]
}

test "a chain falls apart into single syllables" {
  chain = Sketch { size: 7, edges: [(6, 5), (5, 0), (0, 1), (1, 2), (2, 3), (3, 4)] }
  expect members(chain).map(cluster => cluster.size) == [1, 1, 1, 1]
}

test "a ring stays whole, and is numbered in order" {
  star = Sketch { size: 6, edges: [(0, 2), (2, 4), (4, 1), (1, 3), (3, 0)] }
  expect members(star) == [[0, 3, 1, 4, 2], [5]]
  expect split(star.graph()).clusters[0].graph.neighborhood(0).list() == [0, 1, 4]
}

test "the clusters hold as many safe singles as the whole graph" (size: u8, seed: u64) {
  sketch = Sketch.of_seed(size % 12, seed)
  expect members(sketch).sum(cluster => sketch.most_safe(cluster.map(syllable => [syllable])))
    == sketch.most_safe(sketch.all_singles())
}

test "a pinned syllable is never dropped" {
  chain = Sketch { size: 5, edges: [(0, 1), (1, 2), (2, 3), (3, 4)] }
  pinned = split(chain.graph(), BitSet.of([1]))
  expect pinned.clusters.map(cluster => copy cluster.syllables) == [[0, 1, 2], [4]]
  expect pinned.places[1] == Home { cluster: 0, place: 1 }
}

// Looks at every syllable in every pass, until a pass drops nothing.
fn plainly_needed(sketch: Sketch, pinned: [Size]) -> List<Size> {
  var needed = List.filled_by(sketch.size, at => Size(at))
  loop {
    count_before = needed.size
    for clearer in 0..sketch.size {
      if not needed.has(clearer) { continue }
      risks = needed.filter(other => sketch.can_mix_up([clearer], [other]))
      needed.retain(other => {
        other == clearer
          or pinned.has(other)
          or not risks.all(risk => sketch.can_mix_up([other], [risk]))
      })
    }

    if needed.size == count_before { return needed }
  }
}

test "the syllables that are dropped are those that plain passes drop" (seed: u64, pins: List<u8>) {
  pinned = pins.first_items(2).map(pin => Size(pin % 16))
  for sketch in [Sketch.sparse(40, 2, seed), Sketch.sparse(30, 3, seed), Sketch.of_seed(10, seed)] {
    (needed, _) = needed_syllables(sketch.graph(), BitSet.of(pinned))
    expect needed.list() == plainly_needed(sketch, pinned)
  }
}
