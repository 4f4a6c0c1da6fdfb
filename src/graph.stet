// Which syllables can be taken for which. A syllable is just a number here, counted from 0.
import bitset { BitSet }

// Row a holds the syllables that can be taken for a. It holds a itself too, since matching and
// sounding alike do the same harm to a call.
pub type Graph { rows: List<BitSet> }
  claim every a in 0..@rows.size { @rows[a].has(a) }
  claim every a in 0..@rows.size {
    every b: Int {
      if @rows[a].has(b) { 0 <= b < @rows.size and @rows[b].has(a) }
    }
  }

// Makes a graph in which nothing sounds alike yet.
pub fn Graph.new(size: Size) -> Graph {
  claim result.size() == size
  claim every a in 0..size {
    every b in 0..size { result.is_confusable(a, b) == (a == b) }
  }

  Graph { rows: List.filled_by(size, syllable => BitSet.of([syllable])) }
}

// Makes a graph in which each syllable sounds like the next, and the last like the first.
pub fn Graph.ring(size: Size) -> Graph {
  claim result.size() == size
  claim every a in 0..size {
    every b in 0..size {
      result.is_confusable(a, b) == (a == b or b == (a + 1) % size or a == (b + 1) % size)
    }
  }

  var graph = Graph.new(size)
  for syllable in 0..size {
    invariant every a in 0..size {
      every b in 0..size {
        graph.is_confusable(a, b)
          == (a == b
            or (a < syllable and b == (a + 1) % size)
            or (b < syllable and a == (b + 1) % size))
      }
    }

    graph.confuse(syllable, (syllable + 1) % size)
  }

  graph
}

pub fn Graph.size(self) -> Size { @rows.size }

pub fn Graph.add_syllable(edit self) -> Size {
  // The new syllable sounds like no other, and nothing else changes.
  claim result == (old self).size() and @size() == result + 1
  claim every a in 0..@size() {
    every b in 0..@size() { @is_confusable(a, b) == (old self).is_confusable(a, b) }
  }

  syllable = @rows.size
  @rows.push(BitSet.of([syllable]))
  syllable
}

// Records that two syllables sound alike.
pub fn Graph.confuse(edit self, a: Size, b: Size) {
  require a < @size(), b < @size()

  // The two are confusable both ways from now on, and nothing else changes.
  claim @size() == (old self).size()
  claim every x in 0..@size() {
    every y in 0..@size() {
      @is_confusable(x, y)
        == ((old self).is_confusable(x, y) or (x == a and y == b) or (x == b and y == a))
    }
  }

  @rows[a].add(b)
  @rows[b].add(a)
}

// Records that the group's syllables all sound like one another.
pub fn Graph.confuse_group(edit self, group: [Size]) {
  require every syllable in group { syllable < @size() }
  claim @has_grouped(old self, group)

  // A few syllables are quickest a pair at a time, but thousands have millions of pairs.
  if group.size > 8 {
    @confuse_by_rows(group)
    return
  }

  for done, syllable in group { @confuse_all(syllable, group[..done]) }
}

pub spec fn Graph.has_grouped(self, before: Graph, group: [Size]) -> Bool {
  @size() == before.size() and every a in 0..@size() {
    every b in 0..@size() {
      @is_confusable(a, b) == (before.is_confusable(a, b) or (group.has(a) and group.has(b)))
    }
  }
}

fn Graph.confuse_by_rows(edit self, group: [Size]) {
  require every syllable in group { syllable < @size() }
  claim @has_grouped(old self, group)

  members = BitSet.of(group)
  for done, syllable in group {
    invariant every a in 0..@rows.size {
      every b: Int {
        @rows[a].has(b) == ((old @rows)[a].has(b) or (group[..done].has(a) and members.has(b)))
      }
    }

    @rows[syllable].add_all(members)
  }
}

// Records that a syllable sounds like each of the others.
fn Graph.confuse_all(edit self, syllable: Size, others: [Size]) {
  claim @has_confused(old self, syllable, others)

  for done, other in others {
    invariant @has_confused(old self, syllable, others[..done])

    @confuse(syllable, other)
  }
}

spec fn Graph.has_confused(self, before: Graph, syllable: Size, others: [Size]) -> Bool {
  @size() == before.size() and every a in 0..@size() {
    every b in 0..@size() {
      @is_confusable(a, b)
        == (before.is_confusable(a, b)
          or (a == syllable and others.has(b))
          or (b == syllable and others.has(a)))
    }
  }
}

pub fn Graph.is_confusable(self, a: Size, b: Size) -> Bool {
  a == b or (@rows.get(a) is some(row) and row.has(b))
}

// Returns the syllable and all those that sound like it.
pub fn Graph.neighborhood(self, syllable: Size) -> read BitSet { @rows[syllable] }

// Returns the graph of just these syllables, numbered by their places in the list.
pub fn Graph.restricted_to(self, syllables: [Size]) -> Graph {
  claim result.size() == syllables.size
  claim every a in 0..syllables.size {
    every b in 0..syllables.size {
      result.is_confusable(a, b) == @is_confusable(syllables[a], syllables[b])
    }
  }

  var graph = Graph.new(syllables.size)
  for a, syllable in syllables {
    for b, other in syllables[..a] {
      invariant every x in 0..syllables.size {
        every y in 0..syllables.size {
          is_done = (x < a and y < a) or (x == a and y < b) or (y == a and x < b)
          graph.is_confusable(x, y)
            == (x == y or (is_done and @is_confusable(syllables[x], syllables[y])))
        }
      }

      if @is_confusable(syllable, other) { graph.confuse(a, b) }
    }
  }

  graph
}

test "confusion goes both ways, and isn't passed on" {
  var graph = Graph.new(3)
  graph.confuse(0, 1)
  graph.confuse(2, 1)
  expect graph.is_confusable(1, 0) and graph.is_confusable(1, 2) and graph.is_confusable(2, 2)
  expect not graph.is_confusable(0, 2)
  expect graph.neighborhood(0).list() == [0, 1]
}

test "a group's syllables all sound alike, whether it's small or large" {
  group: List<Size> = List.filled_by(each(0..14), at => at % 11 * 7)
  var graph = Graph.ring(80)
  graph.confuse_group(group)
  ring = Graph.ring(80)
  for a in 0..80 {
    for b in 0..80 {
      expect graph.is_confusable(a, b)
        == (ring.is_confusable(a, b) or (group.has(a) and group.has(b)))
    }
  }
}
