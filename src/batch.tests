import random
import ./model { Sketch }
import ./product { Product }

// A node's count of candidates only sets the pass's patience, so a low one makes it give up midway.
test "a node has the same branches in a batch as alone, even if the pass gives up" (
  seed: u64,
  count: u8,
) {
  set_time_limit(120s)
  graph = Sketch.of_seed(10, seed).graph()
  clashes = Clashes.of(Product.new(graph, graph))
  var batch = Batch {}, rng = random.new(seed)
  for _ in 0..9 {
    batch.nodes.push(Node { entry: 0, candidates: count, spared: u32(rng.below(6)) })
    batch.candidates.extend(clashes.all().map(word => word & rng.next()))
  }

  before = copy batch
  batch.divide(clashes)
  for at, node in before.nodes {
    var alone = Batch { nodes: [node], candidates: copy before.candidates[at * clashes.words..] }
    alone.divide(clashes)
    expect batch.nodes[at] == alone.nodes[0]
    expect batch.branches.filter(it => it.node == at).map(it => Branch { ..it, node: 0 })
      == alone.branches
  }
}
