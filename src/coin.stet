// Finds the singles and then the pairs, and shares the budget between them.
import ./anneal
import ./budget { Budget, Steps }
import ./clusters { Cluster }
import ./cover { Cover }
import ./exact
import ./graph { Graph }
import ./product { Best, Product }
import ./verdict { Bounds }
import ./vocabulary { Vocabulary }

const warm_up_steps_per_call = 20_000

// No safe vocabulary has more singles or pairs than its ceiling.
pub data Coinage { vocabulary: Vocabulary, singles_ceiling: Size, pairs_ceiling: Size }

pub fn Coinage.single_bounds(self) -> Bounds {
  Bounds { found: @vocabulary.singles.size, ceiling: @singles_ceiling }
}

pub fn Coinage.pair_bounds(self) -> Bounds {
  Bounds { found: @vocabulary.pair_count(), ceiling: @pairs_ceiling }
}

// A product that can be searched alone, and what's known of it so far.
type Job { product: Product, best: Best }

// A cluster, with its best singles.
type Part { cluster: Cluster, cover: Cover, singles: Best }

pub fn coin(graph: Graph, steps: Steps) -> Coinage {
  claim identical(result.vocabulary.graph, graph)

  // The singles may take half of the budget, though they seldom need much of it.
  var budget = Budget.new(steps), parts = List<Part>()
  budget.share(2, (edit half) => {
    parts = coin_singles(clusters.split(graph).clusters, edit half)
  })

  singles = parts.flat_map(part => part.singles.calls.map(call => part.cluster.syllables[call]))

  (pairs, pairs_ceiling) = coin_pairs(graph.size(), parts, edit budget)
  vocabulary = Vocabulary.checked(graph, singles.sorted(), pairs)
    else panic("the search chose calls that can be mixed up")
  Coinage { vocabulary, singles_ceiling: parts.sum(part => part.singles.ceiling), pairs_ceiling }
}

fn coin_singles(all: [Cluster], edit budget: Budget) -> List<Part> {
  covers = all.map(cluster => Cover.of(cluster.graph))
  var jobs = List.filled_by(all.size, at => singles_job(all[at].graph, covers[at]))
  run_jobs(edit jobs, edit budget)
  List.filled_by(all.size, at => Part {
    cluster: all[at],
    cover: covers[at],
    singles: jobs[at].best,
  })
}

// Returns the syllables that may follow each syllable, and the ceiling on the number of pairs.
fn coin_pairs(
  syllable_count: Size,
  parts: [Part],
  edit budget: Budget,
) -> (List<List<Size>>, Size) {
  // Two clusters are searched in one order only. The other order has the same calls, backward.
  var sources = List<(Size, Size)>()
  for a in 0..parts.size {
    for b in a..parts.size { sources.push((a, b)) }
  }

  var jobs = sources.map(((a, b)) => pairs_job(parts[a], parts[b]))
  run_jobs(edit jobs, edit budget)

  var pairs = List.filled(syllable_count, List<Size>()), ceiling = 0
  for at, job in jobs {
    (a, b) = sources[at]
    ceiling += job.best.ceiling * if a == b { 1 } else { 2 }
    for call in job.best.calls {
      (in_a, in_b) = job.product.syllables(call)
      first = parts[a].cluster.syllables[in_a]
      second = parts[b].cluster.syllables[in_b]
      pairs[first].push(second)
      if a != b { pairs[second].push(first) }
    }
  }

  for edit seconds in pairs { seconds.sort() }
  (pairs, ceiling)
}

fn singles_job(graph: Graph, cover: Cover) -> Job {
  best = Best { calls: greedy_singles(graph), ceiling: cover.ceiling(1) }
  Job { product: Product.of_singles(graph), best }
}

// The search starts from the combined singles, so it never gives fewer calls than they do.
fn pairs_job(first: Part, second: Part) -> Job {
  product = Product.new(first.cluster.graph, second.cluster.graph)
  calls = product.combine(first.singles.calls, second.singles.calls)

  // These take the singles' ceilings, since the singles that were found may not be the largest.
  by_first = first.cover.ceiling(second.singles.ceiling)
  by_second = second.cover.ceiling(first.singles.ceiling)
  Job { product, best: Best { calls, ceiling: min(by_first, by_second) } }
}

// The smallest jobs go first, so that the larger ones inherit the steps that they don't need.
fn run_jobs(edit jobs: [Job], edit budget: Budget) {
  open = List
    .filled_by(jobs.size, at => at)
    .filter(at => not jobs[at].best.is_largest())
    .sorted_by(at => jobs[at].product.size())
  for done, at in open {
    budget.share(open.size - done, (edit share) => jobs[at].run(edit share))
  }
}

// A short walk gives branch and bound a good record to prune with. If that can't finish in half of
// what's left, more walking is the better use of the rest.
fn Job.run(edit self, edit budget: Budget) {
  warm_up = min(warm_up_steps_per_call * @product.size(), budget.left / 8)
  budget.lend(warm_up, (edit share) => anneal.improve(@product, edit @best, edit share))
  budget.share(2, (edit half) => exact.improve(@product, edit @best, edit half))
  anneal.improve(@product, edit @best, edit budget)
}

// Takes the clearest syllables first, so that even a budget of nothing gives a useful answer.
fn greedy_singles(graph: Graph) -> List<Size> {
  var singles = List<Size>()
  syllables = List.filled_by(graph.size(), syllable => Size(syllable))
  for syllable in syllables.sorted_by(each => graph.neighborhood(each).count()) {
    if not singles.any(single => graph.is_confusable(syllable, single)) { singles.push(syllable) }
  }

  singles
}
