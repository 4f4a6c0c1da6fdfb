// The spec's words as slow, plain code, for the tests to compare with. It works on lists of edges,
// and shares nothing with the searches.
import random
import ./call { Pair }
import ./graph { Graph }

// This many steps settle any graph that's small enough for these tests to check.
pub const plenty = 1_000_000_000

pub data Sketch { size: Size, edges: List<(Size, Size)> }

pub type Call = List<Size>

// These are only for passing calls to and from the code that's tested.
pub fn as_pairs(calls: [Call]) -> List<Pair> {
  calls.map(call => Pair { first: call[0], second: call.get(1) else 0 })
}

pub fn as_calls(pairs: [Pair], length: Size = 2) -> List<Call> {
  pairs.map(pair => copy [pair.first, pair.second][..length])
}

// Bit k of the mask says whether the kth two syllables sound alike.
pub fn Sketch.of_mask(size: Size, mask: u64) -> Sketch {
  var edges = List<(Size, Size)>(), bits = mask
  for a in 0..size {
    for b in 0..a {
      if (bits & 1) == 1 { edges.push((a, b)) }
      bits >>= 1
    }
  }

  Sketch { size, edges }
}

// The seed chooses how dense the graph is, as well as its edges.
pub fn Sketch.of_seed(size: Size, seed: u64) -> Sketch {
  var rng = random.new(seed), edges = List<(Size, Size)>()
  percent = rng.between(15, 75)
  for a in 0..size {
    for b in 0..a {
      if rng.below(100) < percent { edges.push((a, b)) }
    }
  }

  Sketch { size, edges }
}

pub fn Sketch.ring(size: Size) -> Sketch {
  Sketch { size, edges: List.filled_by(size, a => (Size(a), Size((a + 1) % size))) }
}

// Makes a graph in which one syllable sounds like all the others.
pub fn Sketch.star(size: Size) -> Sketch {
  Sketch { size, edges: List.filled_by(size - 1, a => (Size(0), Size(a + 1))) }
}

// Makes a graph like a market's, in which a syllable sounds like up to `most` others.
pub fn Sketch.sparse(size: Size, most: Size, seed: u64) -> Sketch {
  var rng = random.new(seed), edges = List<(Size, Size)>(), degrees = List.filled(size, 0)
  for _ in 0..size * most {
    a = Size(rng.below(size))
    b = Size(rng.below(size))
    if a >= b or max(degrees[a], degrees[b]) == most or edges.has((a, b)) { continue }
    edges.push((a, b))
    degrees[a] += 1
    degrees[b] += 1
  }

  Sketch { size, edges }
}

// Thinning the edges and planting a ring of five makes pairs win far more often.
pub fn Sketch.plant_ring(edit self) { @edges = @edges.last_items(4) + Sketch.ring(5).edges }

// Only for giving the sketch to the code that's tested.
pub fn Sketch.graph(self) -> Graph {
  var graph = Graph.new(@size)
  for (a, b) in @edges { graph.confuse(a, b) }
  graph
}

pub fn Sketch.all_singles(self) -> List<Call> { List.filled_by(@size, a => [Size(a)]) }

pub fn Sketch.all_pairs(self) -> List<Call> {
  @all_singles().flat_map(first => @all_singles().map(second => first + second))
}

// Two calls are confusable when their syllables match or sound alike at every position.
pub fn Sketch.can_mix_up(self, one: Call, other: Call) -> Bool {
  for at, a in one {
    b = other[at]
    if a != b and not @edges.has((a, b)) and not @edges.has((b, a)) { return false }
  }

  true
}

pub fn Sketch.is_safe(self, calls: [Call]) -> Bool {
  for at, call in calls {
    if calls[..at].any(other => @can_mix_up(call, other)) { return false }
  }

  true
}

// Returns the size of the largest safe vocabulary among these calls, by brute force.
pub fn Sketch.most_safe(self, calls: [Call]) -> Int {
  clashes = calls.map(call => calls.map(other => @can_mix_up(call, other)))
  var known = Map<List<Size>, Int>()
  most_among(clashes, List.filled_by(calls.size, at => Size(at)), edit known)
}

// Returns how many of these calls can join the kept ones at once, by brute force.
pub fn Sketch.most_beside(self, kept: [Call], calls: [Call]) -> Int {
  @most_safe(calls.filter(call => not kept.any(other => @can_mix_up(call, other))))
}

// Returns the calls that are picked, without those that clash with an earlier one.
pub fn Sketch.safe_picks(self, calls: [Call], picks: [u8]) -> List<Call> {
  var kept = List<Call>()
  for pick in picks {
    call = calls[pick % calls.size]
    if not kept.any(other => @can_mix_up(call, other)) { kept.push(call) }
  }

  kept
}

// Tries the first call both in and out. Remembering answers is the only shortcut.
fn most_among(clashes: [List<Bool>], calls: [Size], edit known: Map<List<Size>, Int>) -> Int {
  first = calls.first() else return 0
  if known.get(calls) is some(most) { return most }

  without = most_among(clashes, calls[1..], edit known)
  including = 1 + most_among(clashes, calls.filter(call => not clashes[first][call]), edit known)
  known[copy calls] = max(without, including)
  max(without, including)
}

test "brute force gives the known answers for a ring of five" {
  ring = Sketch.ring(5)
  expect ring.most_safe(ring.all_singles()) == 2 and ring.most_safe(ring.all_pairs()) == 5
  expect ring.is_safe([[0, 0], [1, 2]]) and not ring.is_safe([[0, 0], [1, 4]])
}
