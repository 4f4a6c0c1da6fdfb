// A call, of one syllable or two.
//
// Every call is held as a pair, so that the same code serves both lengths. The second syllables of
// singles come from a graph that has just one, which is never spelled.
import ./graph { Graph }

pub data Pair { first: Size, second: Size }

pub table Length | title: Str | noun: Str {
  singles        | "Singles"  | "one syllable"
  pairs          | "Pairs"    | "two syllables"
}

pub fn single(syllable: Size) -> Pair { Pair { first: syllable, second: 0 } }

pub fn syllables_of(singles: [Pair]) -> List<Size> { singles.map(call => call.first) }

// Returns the graph that the calls' second syllables come from, given that of their first ones.
pub fn second_syllables(graph: Graph, length: Length) -> Graph {
  match length {
    :singles => Graph.new(1)
    :pairs => graph
  }
}

pub spec fn are_second_syllables(seconds: Graph, graph: Graph, length: Length) -> Bool {
  if length is :singles { seconds.size() == 1 } else { identical(seconds, graph) }
}

pub fn spelled(call: Pair, length: Length, names: [Text]) -> Text {
  match length {
    :singles => names[call.first]
    :pairs => "{names[call.first]}-{names[call.second]}"
  }
}
