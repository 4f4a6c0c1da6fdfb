// Builds a vocabulary of singles around the syllables that goods are named for. The names aren't
// kept calls, so a ceiling has to come from a search that ignores them.
import bitset { BitSet }
import ./budget { Budget, Steps }
import ./call { Pair, single, syllables_of }
import ./coin { Groundwork }
import ./free_calls
import ./graph { Graph }
import ./room { Room }
import ./roster { Roster }

// A name is only taken if that leaves as many singles as `plain` has. The names are tried all at
// once, and one at a time only if that leaves too few.
pub fn work_in(kept: Roster, names: [Pair], plain: Room, edit budget: Budget) -> Room {
  proved require kept.new_calls().is_empty()
  claim result.ceiling == plain.ceiling and result.calls.size >= plain.calls.size
  claim if names.is_empty() { result == plain }

  var named = copy kept, calls = List<Pair>()
  _ = named.offer(names)
  if named.new_calls().is_empty() { return plain }

  budget.share(2, (edit half) => { calls = built_around(named, plain, edit half).new_calls() })

  if calls.size < plain.calls.size {
    (start, free) = (syllables_of(plain.calls), BitSet.of(syllables_of(kept.free())))
    calls = one_by_one(kept.firsts, start, syllables_of(names), free, edit budget).map(single)
  }

  Room { calls, ceiling: plain.ceiling }
}

// Adds what fits of the calls that were found without the names, and searches if that's too few.
fn built_around(named: Roster, plain: Room, edit budget: Budget) -> Roster {
  claim result.grew_from(named)

  adapted = named.filled(plain.calls)
  if adapted.new_calls().size >= plain.ceiling { return adapted }

  searched = named.filled(free_calls.search(named, edit budget).calls)
  if searched.calls.size > adapted.calls.size { searched } else { adapted }
}

// Works each name into the vocabulary, in the list's order, unless that leaves fewer singles.
// `free` has the syllables that are safe beside the kept calls, and the names taken so far.
fn one_by_one(
  graph: Graph,
  start: [Size],
  names: [Size],
  take free: BitSet,
  edit budget: Budget,
) -> List<Size> {
  claim result.size >= start.size

  var singles = copy start
  for done, name in names.sorted() {
    if not free.has(name) { continue }

    var trial = swapped_in(graph, BitSet.of(singles), name, free)
    if trial.count() < start.size {
      affected = affected_by(graph, name, free, budget.left) else continue
      budget.settle(setup_price(affected.size))
      trial.remove_all(BitSet.of(affected))
      trial.add_all(best_among(graph, affected, budget.left / (names.size - done), edit budget))
    }

    chosen = trial.list()
    if chosen.size >= start.size {
      singles = chosen
      free.remove_all(graph.neighborhood(name))
    }
  }

  singles
}

// Puts the name in place of the singles that sound like it, and fills the gaps that they leave.
fn swapped_in(graph: Graph, take singles: BitSet, name: Size, free: BitSet) -> BitSet {
  var gaps = BitSet.new()
  for other in graph.neighborhood(name).iter() {
    if singles.remove(other) { gaps.add_all(graph.neighborhood(other)) }
  }

  singles.add(name)
  gaps.retain_all(free)
  for gap in gaps.iter() {
    if not singles.has_any(graph.neighborhood(gap)) { singles.add(gap) }
  }

  singles
}

// Returns the syllables to choose among again if the name is taken. They're those that are safe
// beside it, but linked to it by a chain of free ones. Gives up once `steps` can't pay for them.
fn affected_by(graph: Graph, name: Size, free: BitSet, steps: Steps) -> List<Size>? {
  claim if result is some(found) { setup_price(found.size) <= steps }

  var linked = BitSet.of([name]), to_visit: List<Size> = [name], affected = List<Size>()
  while to_visit.pop() is some(syllable) {
    var next = copy graph.neighborhood(syllable)
    next.retain_all(free)
    next.remove_all(linked)
    linked.add_all(next)
    for other in next.iter() {
      to_visit.push(other)
      if not graph.is_confusable(name, other) { affected.push(other) }
    }

    if setup_price(affected.size) > steps { return none }
  }

  affected.sorted()
}

// There can be a search for each of thousands of names, so even simplifying has to be paid for.
fn setup_price(syllable_count: Size) -> Steps { 8 * syllable_count * syllable_count }

fn best_among(graph: Graph, syllables: [Size], steps: Steps, edit budget: Budget) -> BitSet {
  part = graph.restricted_to(syllables)
  BitSet.of(Groundwork.lay(part, steps, edit budget).singles.map(at => syllables[at]))
}
