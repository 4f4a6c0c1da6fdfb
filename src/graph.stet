// Which syllables can be taken for which. A syllable is just a number here, counted from 0.
import bitset { BitSet }

// Row a holds the syllables that can be taken for a. It holds a itself too, since matching and
// sounding alike do the same harm to a call.
pub type Graph { rows: List<BitSet> }

// Makes a graph in which nothing sounds alike yet.
pub fn Graph.new(size: Size) -> Graph {
  Graph { rows: List.filled_by(size, syllable => BitSet.of([syllable])) }
}

// Makes a graph in which each syllable sounds like the next, and the last like the first.
pub fn Graph.ring(size: Size) -> Graph {
  var graph = Graph.new(size)
  for syllable in 0..size { graph.confuse(syllable, (syllable + 1) % size) }
  graph
}

pub fn Graph.size(self) -> Size { @rows.size }

pub fn Graph.add_syllable(edit self) -> Size {
  syllable = @rows.size
  @rows.push(BitSet.of([syllable]))
  syllable
}

// Records that two syllables sound alike.
pub fn Graph.confuse(edit self, a: Size, b: Size) {
  require a < @size(), b < @size()

  // The two are confusable both ways from now on, and nothing else changes.
  claim @size() == (old self).size()
  claim every x in 0..@size() {
    every y in 0..@size() {
      @is_confusable(x, y)
        == ((old self).is_confusable(x, y) or (x == a and y == b) or (x == b and y == a))
    }
  }

  @rows[a].add(b)
  @rows[b].add(a)
}

pub fn Graph.is_confusable(self, a: Size, b: Size) -> Bool {
  a == b or (@rows.get(a) is some(row) and row.has(b))
}

// Returns the syllable and all those that sound like it.
pub fn Graph.neighborhood(self, syllable: Size) -> read BitSet { @rows[syllable] }

// Returns the graph of just these syllables, numbered by their places in the list.
pub fn Graph.restricted_to(self, syllables: [Size]) -> Graph {
  var graph = Graph.new(syllables.size)
  for a, syllable in syllables {
    for b, other in syllables[..a] {
      if @is_confusable(syllable, other) { graph.confuse(a, b) }
    }
  }

  graph
}

test "confusion goes both ways, and isn't passed on" {
  var graph = Graph.new(3)
  graph.confuse(0, 1)
  graph.confuse(2, 1)
  expect graph.is_confusable(1, 0) and graph.is_confusable(1, 2) and graph.is_confusable(2, 2)
  expect not graph.is_confusable(0, 2)
  expect graph.neighborhood(0).list() == [0, 1]
}
