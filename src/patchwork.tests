import random
import ./model { Sketch }
import ./product { Product }

// Returns each call with whether it leads, a clique at a time.
fn divided_afresh(clashes: Clashes, candidates: [u64]) -> List<(u32, Bool)> {
  var left = List.filled_by(clashes.order.size, at => u32(at))
  left.retain(call => sets.bit(candidates, call) == 1)
  var calls = List<(u32, Bool)>()
  while not left.is_empty() {
    var clique = List<u32>()
    for call in left {
      if clique.all(member => clashes.row(member).bit(call) == 1) { clique.push(call) }
    }

    calls.extend(clique.map(call => (call, call == clique[0])))
    left.retain(call => not clique.has(call))
  }

  calls
}

test "after any calls come and go, the cliques are those of a fresh division" (seed: u64) {
  set_time_limit(120s)
  product = Product.new(Sketch.sparse(20, 3, seed).graph(), Sketch.sparse(5, 1, seed).graph())
  clashes = Clashes.of(product)
  var patchwork = Patchwork.new(), candidates = List.filled(clashes.words, u64(0))
  var rng = random.new(seed)
  for changes in [200, 1, 1, 3, 10, 0, 40] {
    for _ in 0..changes {
      call = rng.below(product.size())
      candidates[call / 64] ^= u64(1) << (call % 64)
    }

    patchwork.update(clashes, candidates)
    var branches = List<Branch>()
    _ = patchwork.add_branches(clashes, 0, edit branches)
    expect branches.map(it => (it.call, it.leads_clique)) == divided_afresh(clashes, candidates)
  }
}
