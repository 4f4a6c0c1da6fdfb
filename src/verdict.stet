// Whether pairs give more calls than combining the best singles does.

// The largest vocabulary has at least `found` calls, and at most `ceiling`.
pub data Bounds { found: Size, ceiling: Size } where found <= ceiling

pub fn Bounds.is_exact(self) -> Bool {
  claim result == every size in @found..=@ceiling { size == @found }

  @found == @ceiling
}

pub type Verdict =
  | pairs_win   // The pairs beat the combinations of any singles.
  | no_gain     // No pairs beat the combinations of these singles.
  | pairs_lead  // The pairs beat these singles, but better singles might catch up.
  | undecided   // The pairs don't beat these singles, but better pairs might.

pub fn judge(singles: Bounds, pairs: Bounds) -> Verdict {
  // A firm verdict holds wherever between the bounds the true sizes are.
  claim every most_singles in singles.found..=singles.ceiling {
    every most_pairs in pairs.found..=pairs.ceiling {
      (result != :pairs_win or most_pairs > most_singles * most_singles)
        and (result != :no_gain or most_pairs <= most_singles * most_singles)
    }
  }

  // Searches that finished always get a firm one.
  claim if singles.is_exact() and pairs.is_exact() { result is :pairs_win | :no_gain }
  claim (result is :pairs_win | :pairs_lead) == (pairs.found > singles.found * singles.found)

  if pairs.found > singles.ceiling * singles.ceiling { return :pairs_win }
  if pairs.ceiling <= singles.found * singles.found { return :no_gain }
  if pairs.found > singles.found * singles.found { :pairs_lead } else { :undecided }
}

test "each verdict, at its edge" {
  two = Bounds { found: 2, ceiling: 2 }
  two_or_three = Bounds { found: 2, ceiling: 3 }
  expect judge(two, Bounds { found: 5, ceiling: 6 }) == :pairs_win
  expect judge(two, Bounds { found: 4, ceiling: 5 }) == :undecided
  expect judge(two_or_three, Bounds { found: 4, ceiling: 4 }) == :no_gain
  expect judge(two_or_three, Bounds { found: 9, ceiling: 9 }) == :pairs_lead
  expect judge(two_or_three, Bounds { found: 10, ceiling: 10 }) == :pairs_win
}
