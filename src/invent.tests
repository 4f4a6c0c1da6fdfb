fn edge_count(syllables: Syllables) -> Int {
  var ends = 0
  for at in 0..syllables.graph.size() { ends += syllables.graph.neighborhood(at).count() - 1 }
  ends / 2
}

test "invented names are all different, and could be read from a file" {
  names = ring(1000).names
  expect Syllables.parse(names.join("\n")).names == names
  expect names[0] == "ba" and names[74] == "hu" and names[75] == "ba2"
}

test "a ring closes, however small it is" {
  expect [1, 2, 3, 9].map(count => edge_count(ring(count))) == [0, 1, 3, 9]
  expect ring(9).graph.neighborhood(0).list() == [0, 1, 8]
}

test "the chance sets how many syllables sound alike" {
  expect edge_count(at_random(100, 0, 1)) == 0
  expect edge_count(at_random(100, 100, 1)) == 4950
  expect 1350 < edge_count(at_random(100, 30, 1)) < 1620
}
