// What it means to divide a node's candidates into cliques, and why that bounds a vocabulary.
// Nothing here runs.
import ./clashes { Clashes }

pub type Cliques = List<List<Size>>

pub spec fn is_clique(clashes: Clashes, calls: [Size]) -> Bool {
  every a in calls {
    every b in calls { clashes.clash(a, b) }
  }
}

pub spec fn are_cliques(clashes: Clashes, cliques: [List<Size>]) -> Bool {
  every clique in cliques { clique.size > 0 and is_clique(clashes, clique) }
}

pub spec fn covers(cliques: [List<Size>], call: Int) -> Bool {
  any clique in cliques {
    any member in clique { member == call }
  }
}

// A branch's code is twice its call, plus 1 if it leads its clique.
pub spec fn codes_of(clique: [Size]) -> [Int] {
  claim result.size == clique.size

  last = clique.last() else return []
  codes_of(clique[..clique.size - 1]) + [2 * last + Int(clique.size == 1)]
}

// The codes of the calls in all but the first `spared` cliques.
pub spec fn branch_codes(cliques: [List<Size>], spared: Size) -> [Int] {
  if cliques.size <= spared { return [] }
  branch_codes(cliques[..cliques.size - 1], spared) + codes_of(cliques[cliques.size - 1])
}

pub spec fn leader_count(codes: [Int]) -> Int { codes.count(code => code % 2 == 1) }

// How many of the branches' cliques there are, up to the last that has one of these calls.
pub spec fn reach(codes: [Int], calls: SpecSet<Size>) -> Int {
  claim 0 <= result <= leader_count(codes)

  last = codes.last() else return 0
  if is_among(last, calls) { leader_count(codes) } else { reach(codes[..codes.size - 1], calls) }
}

pub spec fn are_apart(clashes: Clashes, calls: SpecSet<Size>) -> Bool {
  every a: Size {
    every b: Size {
      if calls.has(a) and calls.has(b) and a != b { not clashes.clash(a, b) }
    }
  }
}

pub spec fn is_among(code: Int, calls: SpecSet<Size>) -> Bool {
  0 <= code / 2 <= 1 << 56 and calls.has(code / 2)
}

// A vocabulary has at most one call from each clique.
proof fn one_from_each(clashes: Clashes, cliques: [List<Size>], calls: SpecSet<Size>) {
  require are_cliques(clashes, cliques), are_apart(clashes, calls)
  require every call: Size {
    if calls.has(call) { covers(cliques, call) }
  }

  claim calls.size() <= cliques.size

  if cliques.last() is some(last) {
    earlier = cliques[..cliques.size - 1]
    if last.first_where(call => calls.has(call)) is some(call) {
      one_from_each(clashes, earlier, calls.without(call))
    } else {
      one_from_each(clashes, earlier, calls)
    }
  }
}

// So it's no larger than the bound of the first of its branches that the search takes.
pub proof fn branches_bound(
  clashes: Clashes,
  cliques: [List<Size>],
  spared: Size,
  calls: SpecSet<Size>,
) {
  require are_cliques(clashes, cliques), are_apart(clashes, calls)
  require every call: Size {
    if calls.has(call) { covers(cliques, call) }
  }

  claim calls.size() <= spared + reach(branch_codes(cliques, spared), calls)

  one_from_each(clashes, cliques, calls)
  if cliques.size > spared {
    earlier = cliques[..cliques.size - 1]
    last = cliques[cliques.size - 1]
    reach_of_clique(branch_codes(earlier, spared), last, calls)
    leaders_of_cliques(earlier, spared)
    if not last.any(call => calls.has(call)) { branches_bound(clashes, earlier, spared, calls) }
  }
}

proof fn reach_of_clique(codes: [Int], clique: [Size], calls: SpecSet<Size>) {
  claim leader_count(codes + codes_of(clique)) == leader_count(codes) + Int(clique.size > 0)
  claim reach(codes + codes_of(clique), calls)
    == if clique.any(call => calls.has(call)) {
      leader_count(codes) + 1
    } else {
      reach(codes, calls)
    }

  if clique.size > 0 { reach_of_clique(codes, clique[..clique.size - 1], calls) }
}

proof fn leaders_of_cliques(cliques: [List<Size>], spared: Size) {
  require every clique in cliques { clique.size > 0 }
  claim leader_count(branch_codes(cliques, spared)) == max(cliques.size - spared, 0)

  if cliques.size > spared {
    earlier = cliques[..cliques.size - 1]
    leaders_of_cliques(earlier, spared)
    reach_of_clique(branch_codes(earlier, spared), cliques[cliques.size - 1], SpecSet<Size>())
  }
}
