// The calls that can join some that are kept.
import ./budget { Budget }
import ./ceiling { Pair }
import ./coin { Groundwork }
import ./graph { Graph }
import ./roster { Roster }

// `calls` are safe beside the kept ones, and no more than `ceiling` can be. Neither counts those.
pub data Room { calls: List<Pair>, ceiling: Size }

// The calls that are still free are no longer a product, so they're searched as the singles of a
// graph of their own. That takes time and memory for every two of them.
pub fn Room.beside(kept: Roster, edit budget: Budget) -> Room {
  free = kept.free()
  graph = graph_of(kept.firsts, kept.seconds, free)
  found = Groundwork.lay(graph, budget.left, edit budget)
  Room { calls: found.singles.map(at => free[at]), ceiling: found.ceiling }
}

// Returns the graph whose syllables stand for these calls, numbered by their places in the list.
fn graph_of(firsts: Graph, seconds: Graph, calls: [Pair]) -> Graph {
  var graph = Graph.new(calls.size)
  for a, call in calls {
    for b, other in calls[..a] {
      if firsts.is_confusable(call.first, other.first)
          and seconds.is_confusable(call.second, other.second) {
        graph.confuse(a, b)
      }
    }
  }

  graph
}
