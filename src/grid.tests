import ./graph { Graph }
import ./model { Sketch }

fn star(size: Size) -> Graph { Sketch.star(size).graph() }

fn format(first: Graph, second: Graph) -> Format? {
  Format.of(Product.new(first, second), first.size() * second.size())
}

test "a grid is as narrow as its product allows" {
  expect format(Graph.ring(124), Graph.ring(64)) == Format { parts: 1, trios: 1 }
  expect format(star(6), Graph.ring(65)) == Format { parts: 2, trios: 2 }
  expect format(star(7), Graph.new(1)) == Format { parts: 1, trios: 3 }
}

test "there's no grid for too many syllables, or too many blockers" {
  expect format(Graph.ring(125), Graph.ring(5)) is none
  expect format(Graph.ring(5), Graph.ring(125)) is none
  expect format(star(10), star(15)) is not none  // 9 x 14 = 126
  expect format(star(9), star(17)) is none       // 8 x 16 = 128
}
