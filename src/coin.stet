// Finds the singles and then the pairs, and shares the budget between them.
import bitset { BitSet }
import ./anneal
import ./budget { Budget, Steps }
import ./call { Pair }
import ./ceiling { are_safe_pairs, limits_pairs, limits_room, limits_singles }
import ./clusters {
  Cluster, Source, Split, are_kept_in, in_both_orders, limits_blocks, lists_each_source,
  loses_nothing,
}
import ./cover { Cover }
import ./exact
import ./free_calls
import ./graph { Graph }
import ./product { Best, Factor, Product }
import ./room { Room }
import ./roster { Roster }
import ./verdict { Bounds }
import ./vocabulary { Vocabulary }

part blocks

const warm_up_steps_per_call = 20_000

pub type Coinage {
  pub readonly vocabulary: Vocabulary,
  pub readonly singles_ceiling: Size,
  pub readonly pairs_ceiling: Size,
}
  // No safe vocabulary has more singles or pairs than its ceiling.
  claim limits_singles(@vocabulary.graph, @singles_ceiling)
  claim limits_pairs(@vocabulary.graph, @vocabulary.graph, @pairs_ceiling)
  // There are at least as many pairs as combining the singles would give.
  claim @vocabulary.listed_pairs().size >= @vocabulary.singles.size * @vocabulary.singles.size

pub fn Coinage.single_bounds(self) -> Bounds {
  claim result.found == @vocabulary.singles.size and result.ceiling == @singles_ceiling

  Bounds { found: @vocabulary.singles.size, ceiling: @singles_ceiling }
}

pub fn Coinage.pair_bounds(self) -> Bounds {
  claim result.found == @vocabulary.listed_pairs().size and result.ceiling == @pairs_ceiling

  Bounds { found: @vocabulary.pair_count(), ceiling: @pairs_ceiling }
}

// A product that can be searched alone, and what's known of it so far.
type Job { product: Product, best: Best }
  claim limits_pairs(@product.first_graph, @product.second_graph, @best.ceiling)

// A cluster, with its best singles.
type Part { cluster: Cluster, cover: Cover, factor: Factor, singles: Best }
  claim identical(@factor.graph, @cluster.graph)
  claim identical(@cover.graph, @cluster.graph) and limits_singles(@cluster.graph, @singles.ceiling)

// The singles, with all that a search for pairs builds on.
pub type Groundwork {
  pub readonly graph: read Graph,
  pub readonly singles: List<Size>,
  pub readonly ceiling: Size,
  split: Split,
  parts: List<Part>,
}
  claim limits_singles(@graph, @ceiling) and @singles.size == singles_from(@parts, 0)
  claim loses_nothing(@graph, @split.clusters, @split.homes)
  claim @parts.size == @split.clusters.size
    and every at in 0..@parts.size { identical(@parts[at].cluster, @split.clusters[at]) }

// `coin`, stopped after the singles, since a new sheet may need no more. If it goes on, it gets the
// same pairs as `coin` does, which is how they're found again when the sheet is given back.
pub type Halfway { pub readonly groundwork: Groundwork, pub readonly left: Steps }

pub fn coin(graph: Graph, steps: Steps) -> Coinage {
  claim identical(result.vocabulary.graph, graph)

  Halfway.reach(graph, steps).finish()
}

pub fn Halfway.reach(graph: Graph, steps: Steps) -> Halfway {
  from graph

  claim identical(result.groundwork.graph, graph)

  var budget = Budget.new(steps)
  groundwork = Groundwork.for_pairs(graph, edit budget)
  Halfway { groundwork, left: budget.left }
}

pub fn Halfway.finish(self) -> Coinage {
  claim identical(result.vocabulary.graph, @groundwork.graph)

  var budget = Budget.new(@left)
  @groundwork.coinage(edit budget)
}

// The singles may take half of the budget, though they seldom need much of it.
pub fn Groundwork.for_pairs(
  graph: Graph,
  edit budget: Budget,
  pinned: BitSet = BitSet.new(),
) -> Groundwork {
  from graph

  claim identical(result.graph, graph)
  claim every each in 0..graph.size() {
    if pinned.has(each) { result.split.has_placed(each) }
  }

  Groundwork.lay(graph, budget.left / 2, edit budget, pinned)
}

// Spends at most `steps` of the budget.
pub fn Groundwork.lay(
  graph: Graph,
  steps: Steps,
  edit budget: Budget,
  pinned: BitSet = BitSet.new(),
) -> Groundwork {
  from graph

  claim identical(result.graph, graph)
  claim every each in 0..graph.size() {
    if pinned.has(each) { result.split.has_placed(each) }
  }

  split = clusters.split(graph, pinned)
  var parts = List<Part>()
  budget.lend(steps, (edit share) => { parts = coin_singles(split.clusters, edit share) })
  ceilings = parts.map(part => part.singles.ceiling)
  proof clusters.singles_add_up(graph, split.clusters, split.homes, ceilings)
  Groundwork { graph, singles: gather_singles(parts), ceiling: ceilings.sum(), split, parts }
}

fn Groundwork.coinage(self, edit budget: Budget) -> Coinage {
  claim identical(result.vocabulary.graph, @graph)

  sources = all_sources(@parts)
  jobs = coin_pairs(@parts, sources, edit budget)
  proof clusters.pairs_add_up(
    @graph,
    @split.clusters,
    @split.homes,
    sources,
    jobs.map(job => job.best.ceiling),
  )

  pairs = gather_pairs(@graph.size(), @parts, sources, jobs)
  vocabulary = Vocabulary.checked(@graph, @singles.sorted(), pairs)
    else panic("the search chose calls that can be mixed up")
  Coinage { vocabulary, singles_ceiling: @ceiling, pairs_ceiling: pairs_ceiling(sources, jobs) }
}

fn coin_singles(all: [Cluster], edit budget: Budget) -> List<Part> {
  claim result.size == all.size
    and every at in 0..all.size { identical(result[at].cluster, all[at]) }

  covers = all.map(cluster => Cover.of(cluster.graph))
  var jobs = List.filled_by(all.size, at => singles_job(all[at].graph, covers[at]))
  run_jobs(edit jobs, edit budget)
  prove every at in 0..all.size { limits_singles(all[at].graph, jobs[at].best.ceiling) } by {
    ceiling.limits_as_singles(all[at].graph, jobs[at].product.second_graph, jobs[at].best.ceiling)
  }

  List.filled_by(all.size, at => Part {
    cluster: all[at],
    cover: covers[at],
    factor: Factor.of(all[at].graph),
    singles: jobs[at].best,
  })
}

fn gather_singles(parts: [Part]) -> List<Size> {
  claim result.size == singles_from(parts, 0)

  var singles = List<Size>()
  for part in parts {
    singles.append(part.singles.calls.map(call => part.cluster.syllables[call]))
  }

  singles
}

// How many singles this part and the later ones have.
spec fn singles_from(parts: [Part], at: Size) -> Int {
  decreases parts.size - at

  if at >= parts.size { 0 } else { parts[at].singles.calls.size + singles_from(parts, at + 1) }
}

// How many pairs the sources' singles give when they're combined.
spec fn combined(parts: [Part], sources: [Source]) -> Int {
  last = sources.last() else return 0
  combined(parts, sources[..sources.size - 1])
    + last.orders() * singles_in(parts, last.a) * singles_in(parts, last.b)
}

spec fn singles_in(parts: [Part], at: Size) -> Int {
  if at < parts.size { parts[at].singles.calls.size } else { 0 }
}

// Two clusters are searched in one order only. The other order has the same calls, backward.
fn all_sources(parts: [Part]) -> List<Source> {
  spec all = singles_from(parts, 0)
  claim lists_each_source(result, parts.size)
  claim combined(parts, result) == all * all

  var sources = List<Source>()
  for a in 0..parts.size {
    spec left = singles_from(parts, a)

    invariant combined(parts, sources) == all * all - left * left

    for b in a..parts.size {
      spec own = singles_in(parts, a)

      invariant has_sources_before(sources, parts.size, a, b)
      invariant combined(parts, sources)
        == all * all
          - left * left
          + 2 * own * (left - singles_from(parts, b))
          - if b > a { own * own } else { 0 }

      sources.push(Source { a, b })
    }
  }

  sources
}

spec fn has_sources_before(sources: [Source], count: Int, a: Int, b: Int) -> Bool {
  every source: Source {
    sources.has(source)
      == (source.a <= source.b < count and (source.a < a or (source.a == a and source.b < b)))
  }
}

fn coin_pairs(parts: [Part], sources: [Source], edit budget: Budget) -> List<Job> {
  proved require lists_each_source(sources, parts.size)
  claim result.size == sources.size
  claim every at, source in sources { is_for_pairs(result[at], parts[source.a], parts[source.b]) }

  var jobs = sources.map(source => pairs_job(parts[source.a], parts[source.b]))
  run_jobs(edit jobs, edit budget)
  jobs
}

// Returns the syllables that may follow each syllable.
fn gather_pairs(
  syllable_count: Size,
  parts: [Part],
  sources: [Source],
  jobs: [Job],
) -> List<List<Size>> {
  proved require jobs.size == sources.size, lists_each_source(sources, parts.size)
  proved require every at, source in sources {
    is_for_pairs(jobs[at], parts[source.a], parts[source.b])
  }

  claim result.sum(seconds => seconds.size) >= combined(parts, sources)

  var pairs = List.filled(syllable_count, List<Size>())
  for at, job in jobs {
    invariant pairs.sum(seconds => seconds.size) >= combined(parts, sources[..at])

    Source { a, b } = sources[at]
    spec before = pairs.sum(seconds => seconds.size)
    for done, call in job.best.calls {
      invariant pairs.sum(seconds => seconds.size) == before + if a == b { done } else { 2 * done }

      Pair { first, second } = in_whole_graph(pair_in(job.product, call), parts[a], parts[b])
      pairs[first].push(second)
      if a != b { pairs[second].push(first) }
    }
  }

  for edit seconds in pairs { seconds.sort() }
  pairs
}

// A product numbers its syllables as their clusters do.
inline fn in_whole_graph(pair: Pair, first: Part, second: Part) -> Pair {
  Pair { first: first.cluster.syllables[pair.first], second: second.cluster.syllables[pair.second] }
}

fn pair_in(product: Product, call: Size) -> Pair {
  (first, second) = product.syllables(call)
  Pair { first, second }
}

fn pairs_ceiling(sources: [Source], jobs: [Job]) -> Size {
  proved require jobs.size == sources.size
  spec ceilings = jobs.map(job => job.best.ceiling)
  claim result == in_both_orders(sources, ceilings)

  var total = 0
  for at, job in jobs { total += sources[at].orders() * job.best.ceiling }

  total
}

fn singles_job(graph: Graph, cover: Cover) -> Job {
  proved require identical(cover.graph, graph)
  claim identical(result.product.first_graph, graph) and result.product.second_graph.size() == 1

  product = Product.of_singles(graph)
  proof ceiling.one_syllable_is_one_single(product.second_graph)
  Job { product, best: Best { calls: greedy_singles(graph), ceiling: cover.ceiling(1) } }
}

// The search starts from the combined singles, so it never gives fewer calls than they do.
fn pairs_job(first: Part, second: Part) -> Job {
  claim is_for_pairs(result, first, second)

  product = Product.of(first.factor, second.factor)
  calls = product.combine(first.singles.calls, second.singles.calls)

  // These take the singles' ceilings, since the singles that were found may not be the largest.
  by_first = first.cover.ceiling(second.singles.ceiling)
  by_second = second.cover.ceiling(first.singles.ceiling)
  proof ceiling.limits_backward(second.cluster.graph, first.cluster.graph, by_second)
  Job { product, best: Best { calls, ceiling: min(by_first, by_second) } }
}

spec fn is_for_pairs(job: Job, first: Part, second: Part) -> Bool {
  identical(job.product.first_graph, first.cluster.graph)
    and identical(job.product.second_graph, second.cluster.graph)
    and job.best.calls.size >= first.singles.calls.size * second.singles.calls.size
}

fn run_jobs(edit jobs: [Job], edit budget: Budget) {
  claim every at in 0..jobs.size { jobs[at].improves_on((old jobs)[at]) }

  // Every step comes out of this budget, which the walks borrow from and settle with.
  claim never uses Budget.new except [Budget.lend, anneal.walk_from]

  smallest_first(
    edit jobs,
    edit budget,
    job => job.size_if_open(),
    (edit job, edit share) => job.run(edit share),
  )
}

fn Job.size_if_open(self) -> Size? {
  if @best.is_largest() { none } else { @product.size() }
}

// Shares the budget among the items that have a size. The smallest go first, so that the larger
// ones inherit the steps that they don't need.
fn smallest_first<T>(
  edit items: [T],
  edit budget: Budget,
  size: fn(T) -> Size?,
  search: fn(edit T, edit Budget),
) {
  var open = List<(Size, Size)>()
  for at, item in items {
    if size(item) is some(count) { open.push((count, at)) }
  }

  open.sort()
  for done, (_, at) in open {
    budget.share(open.size - done, (edit share) => search(edit items[at], edit share))
  }
}

spec fn Job.improves_on(self, before: Job) -> Bool {
  identical(@product, before.product) and @best.calls.size >= before.best.calls.size
}

// A short walk gives branch and bound a good record to prune with. If that can't finish in half of
// what's left, more walking is the better use of the rest.
fn Job.run(edit self, edit budget: Budget) {
  claim @improves_on(old self)

  warm_up = min(warm_up_steps_per_call * @product.size(), budget.left / 8)
  budget.lend(warm_up, (edit share) => anneal.improve(@product, edit @best, edit share))
  budget.share(2, (edit half) => exact.improve(@product, edit @best, edit half))
  anneal.improve(@product, edit @best, edit budget)
}

// Takes the clearest syllables first, so that even a budget of nothing gives a useful answer.
fn greedy_singles(graph: Graph) -> List<Size> {
  var singles = List<Size>()
  syllables = List.filled_by(graph.size(), syllable => Size(syllable))
  for syllable in syllables.sorted_by(each => graph.neighborhood(each).count()) {
    if not singles.any(single => graph.is_confusable(syllable, single)) { singles.push(syllable) }
  }

  singles
}
