// How much searching is left. Work is counted in steps and not in time, so a run gives the same
// calls on any machine. A step is about one operation on a word of memory.

pub type Steps = Int where it >= 0

pub type Budget { pub readonly left: Steps }

pub fn Budget.new(steps: Steps) -> Budget { Budget { left: steps } }

// Work is paid for before it's done. Returns false if there's too little left for it.
pub inline fn Budget.spend(edit self, steps: Steps) -> Bool {
  claim result == (steps <= old @left)
  claim @left == if result { old @left - steps } else { old @left }

  if steps > @left { return false }
  @left -= steps
  true
}
