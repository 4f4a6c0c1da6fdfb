// Searches for room among the calls that the kept ones leave free.
//
// Those are no longer a product, so they're searched as the singles of a graph of their own. That
// takes time and memory for every two of them.
import ./budget { Budget }
import ./call { Pair }
import ./ceiling { Pairs, Singles, can_join, can_mix_up, limits_room, limits_singles }
import ./coin { Groundwork }
import ./graph { Graph }
import ./room { Room }
import ./roster { Roster }

pub fn search(kept: Roster, edit budget: Budget) -> Room {
  claim limits_room(kept.firsts, kept.seconds, kept.calls, result.ceiling)

  free = kept.free()
  graph = graph_of(kept.firsts, kept.seconds, free)
  found = Groundwork.lay(graph, budget.left, edit budget)
  proof limited_by_free_calls(kept, free, graph, found.ceiling)
  Room { calls: found.singles.map(at => free[at]), ceiling: found.ceiling }
}

// Returns the graph whose syllables stand for these calls, numbered by their places in the list.
fn graph_of(firsts: Graph, seconds: Graph, calls: [Pair]) -> Graph {
  claim stands_for(result, firsts, seconds, calls)

  var graph = Graph.new(calls.size)
  for a, call in calls {
    for b, other in calls[..a] {
      invariant every x in 0..calls.size {
        every y in 0..calls.size {
          is_done = (x < a and y < a) or (x == a and y < b) or (y == a and x < b)
          graph.is_confusable(x, y)
            == (x == y or (is_done and can_mix_up(firsts, seconds, calls[x], calls[y])))
        }
      }

      if firsts.is_confusable(call.first, other.first)
          and seconds.is_confusable(call.second, other.second) {
        graph.confuse(a, b)
      }
    }
  }

  graph
}

spec fn stands_for(graph: Graph, firsts: Graph, seconds: Graph, calls: [Pair]) -> Bool {
  graph.size() == calls.size and every a in 0..calls.size {
    every b in 0..calls.size {
      graph.is_confusable(a, b) == can_mix_up(firsts, seconds, calls[a], calls[b])
    }
  }
}

// Any calls that can join the kept ones are safe singles in the graph of the free calls.
proof fn limited_by_free_calls(kept: Roster, free: [Pair], graph: Graph, most: Int) {
  require every call: Pair { free.has(call) == kept.can_take(call) }
  require stands_for(graph, kept.firsts, kept.seconds, free), limits_singles(graph, most)
  claim limits_room(kept.firsts, kept.seconds, kept.calls, most)

  prove every rival: Pairs {
    if can_join(kept.firsts, kept.seconds, kept.calls, rival.calls) { rival.calls.size <= most }
  } by {
    prove every call in rival.calls { free.has(call) }
    places = rival.calls.map(call => Size(free.find(call) else 0))
    prove every at in 0..places.size {
      places[at] < free.size and free[places[at]] == rival.calls[at]
    }

    ceiling.singles_are_within(graph, Singles { calls: places }, most)
  }
}

// There's no more room than there are free calls.
pub fn count(kept: Roster) -> Size {
  claim limits_room(kept.firsts, kept.seconds, kept.calls, result)

  free = kept.free()
  prove every rival: Pairs {
    if can_join(kept.firsts, kept.seconds, kept.calls, rival.calls) {
      rival.calls.size <= free.size
    }
  } by {
    pigeonhole(rival.calls, call => call, free)
  }

  free.size
}
