// Finds the singles and then the pairs, and shares the budget between them.
import ./budget { Budget, Steps }
import ./exact
import ./graph { Graph }
import ./product { Best, Product }
import ./verdict { Bounds }
import ./vocabulary { Vocabulary }

// No safe vocabulary has more singles or pairs than its ceiling.
pub data Coinage { vocabulary: Vocabulary, singles_ceiling: Size, pairs_ceiling: Size }

pub fn Coinage.single_bounds(self) -> Bounds {
  Bounds { found: @vocabulary.singles.size, ceiling: @singles_ceiling }
}

pub fn Coinage.pair_bounds(self) -> Bounds {
  Bounds { found: @vocabulary.pair_count(), ceiling: @pairs_ceiling }
}

pub fn coin(graph: Graph, steps: Steps) -> Coinage {
  claim identical(result.vocabulary.graph, graph)

  var budget = Budget.new(steps)
  var singles = Best { calls: greedy_singles(graph), ceiling: graph.size() }
  budget.share(2, (edit half) => exact.improve(Product.of_singles(graph), edit singles, edit half))

  product = Product.new(graph, graph)
  var pairs = Best { calls: product.combine(singles.calls, singles.calls), ceiling: product.size() }
  exact.improve(product, edit pairs, edit budget)

  var rows = List.filled(graph.size(), List<Size>())
  for call in pairs.calls.sorted() {
    (first, second) = product.syllables(call)
    rows[first].push(second)
  }

  vocabulary = Vocabulary.checked(graph, singles.calls.sorted(), rows)
    else panic("the search chose calls that can be mixed up")
  Coinage { vocabulary, singles_ceiling: singles.ceiling, pairs_ceiling: pairs.ceiling }
}

// Takes the clearest syllables first, so that even a budget of nothing gives a useful answer.
fn greedy_singles(graph: Graph) -> List<Size> {
  var singles = List<Size>()
  syllables = List.filled_by(graph.size(), syllable => Size(syllable))
  for syllable in syllables.sorted_by(each => graph.neighborhood(each).count()) {
    if not singles.any(single => graph.is_confusable(syllable, single)) { singles.push(syllable) }
  }

  singles
}
