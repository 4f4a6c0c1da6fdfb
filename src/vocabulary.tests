// Shannon's five pairs for a ring of five: 00, 12, 24, 31 and 43.
const five_pairs: List<List<Size>> = [[0], [2], [4], [1], [3]]

fn is_accepted(singles: List<Size>, pairs: List<List<Size>>) -> Bool {
  Vocabulary.checked(Graph.ring(5), singles, pairs) is not none
}

test "a safe vocabulary is accepted" {
  expect Vocabulary.checked(Graph.ring(5), [0, 2], five_pairs)?.pair_count() == 5
}

test "singles that match, sound alike or don't exist are refused" {
  expect not is_accepted([2, 2], five_pairs)
  expect not is_accepted([0, 4], five_pairs)
  expect not is_accepted([5], five_pairs)
}

test "pairs need a row for each syllable" {
  expect not is_accepted([0], five_pairs[..4]) and not is_accepted([0], five_pairs + [[]])
}

test "no sixth pair fits beside the five" {
  var pairs = copy five_pairs
  pairs[each(0..5)].push(each(0..6))
  expect not is_accepted([0], pairs)
}
