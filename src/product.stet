// The strong product of two graphs, which is what the searches work on. Its vertices are calls,
// with a first syllable from one graph and a second from the other. Its edges aren't stored, since
// there can be as many as the fourth power of the number of syllables.
import ./call { Pair }
import ./ceiling { can_mix_up }
import ./graph { Graph }

// Each list has a syllable's neighborhood, which includes the syllable itself. They're shared,
// since a cluster is in a product with every other one.
type Neighborhoods = Frozen<List<List<u32>>>

// A graph that's ready to be either side of any number of products.
pub type Factor { neighborhoods: Neighborhoods, pub readonly graph: ProofOnly<Graph> }
  claim are_neighbors(@graph, @neighborhoods)

pub type Product {
  pub readonly firsts: Neighborhoods,
  pub readonly seconds: Neighborhoods,
  pub readonly first_graph: ProofOnly<Graph>,
  pub readonly second_graph: ProofOnly<Graph>,
}
  claim are_neighbors(@first_graph, @firsts) and are_neighbors(@second_graph, @seconds)

spec fn are_neighbors(graph: Graph, lists: [List<u32>]) -> Bool {
  lists.size == graph.size() and every a in 0..lists.size {
    every b in lists[a] { b < lists.size and graph.is_confusable(a, b) }
  }
}

// What's known about the largest safe vocabulary in a product: it's at least as large as `calls`,
// and has at most `ceiling` calls. Only a proof may lower the ceiling.
pub data Best { calls: List<Size>, ceiling: Size }

pub fn Best.is_largest(self) -> Bool { @calls.size == @ceiling }

pub fn Factor.of(graph: Graph) -> Factor {
  claim identical(result.graph, graph)

  Factor { neighborhoods: Frozen.of(neighborhoods(graph)), graph: proof_only(graph) }
}

pub fn Product.of(first: Factor, second: Factor) -> Product {
  claim identical(result.first_graph, first.graph) and identical(result.second_graph, second.graph)

  Product {
    firsts: first.neighborhoods,
    seconds: second.neighborhoods,
    first_graph: first.graph,
    second_graph: second.graph,
  }
}

pub fn Product.new(first: Graph, second: Graph) -> Product {
  claim identical(result.first_graph, first) and identical(result.second_graph, second)

  Product.of(Factor.of(first), Factor.of(second))
}

// Singles are pairs whose second syllable is always the same, and each has its syllable's number.
pub fn Product.of_singles(graph: Graph) -> Product {
  claim identical(result.first_graph, graph) and result.second_graph.size() == 1

  Product.new(graph, Graph.new(1))
}

fn neighborhoods(graph: Graph) -> List<List<u32>> {
  claim are_neighbors(graph, result)

  List.filled_by(graph.size(), syllable => graph.neighborhood(syllable).list().map(it => u32(it)))
}

pub fn Product.size(self) -> Size { @firsts.size * @seconds.size }

pub fn Product.call(self, first: Size, second: Size) -> Size { first * @seconds.size + second }

pub inline fn Product.syllables(self, call: Size) -> (Size, Size) {
  claim result.0 == @pair(call).first and result.1 == @pair(call).second

  (call / @seconds.size, call % @seconds.size)
}

pub spec fn Product.pair(self, call: Size) -> Pair {
  opaque
  if @seconds.size == 0 { return Pair { first: 0, second: 0 } }
  Pair { first: call / @seconds.size, second: call % @seconds.size }
}

pub spec fn Product.can_mix_up(self, one: Size, other: Size) -> Bool {
  can_mix_up(@first_graph, @second_graph, @pair(one), @pair(other))
}

pub proof fn numbers_each_pair(product: Product, first: Size, second: Size) {
  require first < product.firsts.size, second < product.seconds.size
  require product.firsts.size * product.seconds.size <= 1 << 56
  claim first * product.seconds.size + second < product.firsts.size * product.seconds.size
  claim product.pair(first * product.seconds.size + second) == Pair { first, second }
}

// Returns each of the firsts followed by each of the seconds.
pub fn Product.combine(self, firsts: [Size], seconds: [Size]) -> List<Size> {
  claim result.size == firsts.size * seconds.size

  var calls = List<Size>()
  for first in firsts { calls.append(seconds.map(second => @call(first, second))) }

  calls
}

// Returns how many calls can be taken for this one, counting itself.
pub inline fn Product.confusable_count(self, call: Size) -> Size {
  (first, second) = @syllables(call)
  @firsts[first].size * @seconds[second].size
}

// Returns the most calls that can be taken for any one call, counting itself.
pub fn Product.most_confusable(self) -> Size { longest(@firsts) * longest(@seconds) }

pub fn longest(lists: [List<u32>]) -> Size {
  claim every list in lists { list.size <= result }

  lists.max_by(list => list.size)?.size else 0
}

// Visits each call that can be taken for this one, including itself.
pub inline fn Product.each_confusable(self, call: Size, visit: fn(Size)) {
  (first, second) = @syllables(call)
  seconds = @seconds[second]
  for other_first in @firsts[first] {
    row = Int(other_first) * @seconds.size
    for other_second in seconds { visit(row + other_second) }
  }
}
